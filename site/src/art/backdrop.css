.sun { fill: var(--sun); }
.cloud { fill: var(--cloud); }
.skyline { fill: var(--skyline); }

/* Every street has the same house colors, seen through its own haze. */
.shade-0 { --plaster: #e58f73; }
.shade-1 { --plaster: #7fb5a6; }
.shade-2 { --plaster: #ecc163; }
.shade-3 { --plaster: #a493c0; }
.shade-4 { --plaster: #86a9cc; }

.front { --wall: color-mix(in srgb, var(--haze) var(--haze-share), var(--plaster)); }
.wall { fill: var(--wall); }
.trim { stroke: color-mix(in srgb, white 25%, var(--wall)); stroke-width: 14; }
.windows, .shopfront {
  fill: color-mix(in srgb, var(--far-pane) var(--pane-share, 22%), var(--wall));
  stroke: color-mix(in srgb, white 25%, var(--wall));
  stroke-width: 8;
}
