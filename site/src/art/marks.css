.ring circle { fill: none; }
.track { stroke: #2b243366; stroke-width: 11; }
.used { stroke: #7fe6a2; stroke-width: 7; }
.hard .used { stroke: #ffc23d; }
.slipping .used { stroke: #ff5a45; stroke-width: 12; }

.climb-keys { transition: opacity 0.3s; }
.busy { opacity: 0; transition-duration: 0.1s; }
.key { fill: var(--paper); stroke: var(--ink); stroke-width: 3; }
.key path { fill: none; stroke-linecap: round; stroke-linejoin: round; }

.chalk { fill: none; stroke: #ffffffd0; stroke-width: 3; stroke-linecap: round; }
.chalk rect { stroke-dasharray: 10 10; }

.scuff { stroke: #ff5a45; stroke-width: 9; stroke-linecap: round; }
