.shallows { fill: #2c8f9c; fill-opacity: 0.78; }
.depths { fill: #247f8e; }
.surface { stroke: #e6fbf7; stroke-width: 6; }
.ripples { stroke: #ffffff45; stroke-width: 6; stroke-linecap: round; stroke-dasharray: 110 50 30 330 60 240; }

.splash { fill: none; stroke: white; stroke-width: 12; stroke-linecap: round; stroke-dasharray: 60 22 1 22; }

@media (prefers-reduced-motion: no-preference) {
  .splash { animation: splash 0.5s ease-out; }
}

@keyframes splash {
  from { scale: 0.1; }
}
