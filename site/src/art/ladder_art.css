path { fill: none; }
.outline { stroke: var(--ink); stroke-width: 8.5; }
.rungs { stroke: #e0a040; stroke-width: 4; }
.rails { stroke: #f7c262; stroke-width: 4.5; }
.shoe { stroke: var(--ink); stroke-width: 3; }
.foot { fill: var(--foot); }
.head { fill: var(--head); }
