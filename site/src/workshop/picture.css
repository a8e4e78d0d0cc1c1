.picture { position: absolute; inset: 0; width: 100%; height: 100%; max-width: none; outline-offset: -3px; touch-action: none; user-select: none; -webkit-user-select: none; cursor: grab; }

.ruler path, .selection path { fill: none; vector-effect: non-scaling-stroke; }
.limit { stroke: #fff; stroke-opacity: 0.7; stroke-width: 1.5; stroke-dasharray: 6 6; }
.ticks { stroke: var(--paper); stroke-width: 1.5; }
text { fill: var(--paper); font-size: clamp(32px, 110px - 10vmin, 60px); text-anchor: middle; }

.selection { stroke: #ffc23d; stroke-width: 3; filter: drop-shadow(0 0 4px var(--ink)); }
.refused { stroke: #ff5a3c; }
.handle { stroke-width: 15; stroke-linecap: round; cursor: ew-resize; }
.top, .bottom { cursor: ns-resize; }
