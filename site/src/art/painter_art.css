.painter { stroke: var(--ink); stroke-width: 2.5; stroke-linecap: round; stroke-linejoin: round; }

.arm, .arm-outline, .leg, .leg-outline, .strap { fill: none; }
.arm-outline { stroke-width: 14; }
.arm { stroke: #3c7f93; stroke-width: 9; }
.leg-outline { stroke-width: 19; }
.leg { stroke: #fffdf6; stroke-width: 14; }
.strap { stroke-width: 3.5; }

.shirt { fill: #3c7f93; }
.whites, .wide-eye { fill: #fffdf6; }
.skin { fill: #efb48c; }
.boot { fill: #5b3a2e; }
.beret, .bristles { fill: var(--paint); }
.brush-handle { stroke-width: 5; }
.splash { fill: var(--paint); stroke: none; }
.inked { fill: var(--ink); stroke: none; }
