.cord { stroke: var(--ink); stroke-width: 2.5; }
.can { stroke: var(--ink); stroke-width: 2.5; stroke-linejoin: round; }
.tin { fill: #dfe4ea; }
.spill { fill: var(--paint); }

.trail {
  fill: none;
  stroke: var(--paint);
  --brush: 6px;
  stroke-width: var(--brush);
  stroke-linecap: round;
  stroke-linejoin: round;
}

.nib.left { translate: calc(var(--brush) / -2) calc(var(--brush) / 2); }
.nib.right { translate: calc(var(--brush) / 2) calc(var(--brush) / -2); }
.runs { stroke-width: calc(var(--brush) * 0.65); }

.on-show { --brush: 11px; }

@media (prefers-reduced-motion: no-preference) {
  .on-show g { --share: calc(3s / var(--strokes)); --wait: calc(0.4s + var(--order) * var(--share)); }
  .on-show :is(.curve, .nib) { animation: sweep var(--share) var(--wait) linear backwards; }
  .on-show .runs { animation: run 0.8s calc(var(--wait) + var(--share)) backwards; }
}

@keyframes sweep {
  from { stroke-dasharray: 0 2; opacity: 0; }
  1% { opacity: 1; }
  to { stroke-dasharray: 1 2; }
}

@keyframes run {
  from { opacity: 0; translate: 0 -12px; }
}
