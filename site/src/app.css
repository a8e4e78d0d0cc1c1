.dashboard {
  position: absolute;
  inset: auto 0 0;
  display: grid;
  grid-template: "gauges advice pad" / 24rem minmax(0, 44rem) auto;
  justify-content: space-between;
  align-items: end;
  gap: 0.5rem 1rem;
  padding: 1rem;
}

.dashboard :global(.gauges) { grid-area: gauges; }
.dashboard :global(.advice) { grid-area: advice; }
.dashboard :global(.pad) { grid-area: pad; }
