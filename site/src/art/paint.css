.cord { stroke: var(--ink); stroke-width: 2.5; }
.can { stroke: var(--ink); stroke-width: 2.5; stroke-linejoin: round; }
.tin { fill: #dfe4ea; }
.spill { fill: var(--paint); }

.trail {
  fill: none;
  stroke: var(--paint);
  stroke-width: 6;
  stroke-linecap: round;
  stroke-linejoin: round;
}

.runs { stroke-width: 4; }
