.board { fill: #fffaf0; stroke: #2b243355; stroke-width: 3; transition: fill 0.4s; }
.border { fill: none; stroke: #2b243340; stroke-width: 2; stroke-dasharray: 8 8; }

text {
  font: 700 46px var(--font-heading);
  text-anchor: middle;
  text-transform: uppercase;
  fill: none;
  stroke: #2b243355;
  stroke-width: 1.2;
}

.pointer { fill: var(--paint); stroke: var(--paper); stroke-width: 5; stroke-linejoin: round; }

.painted .board { fill: var(--board); stroke: #f6cf6a; }
.painted .border { stroke: #f6cf6a; stroke-dasharray: none; }
.painted text { fill: #ffe9a8; stroke: none; animation: letter 0.9s ease-out; }

@keyframes letter {
  from { clip-path: inset(0 100% 0 0); }
  to { clip-path: inset(0); }
}
