.dashboard {
  position: absolute;
  inset: auto 0 0;
  display: grid;
  grid-template: "gauges advice pad" / 24rem minmax(0, 44rem) auto;
  justify-content: space-between;
  align-items: end;
  gap: 0.5rem 1rem;
  padding: 1rem;
}

.dashboard :global(.gauges) { grid-area: gauges; }
.dashboard :global(.advice) { grid-area: advice; }
.dashboard :global(.pad) { grid-area: pad; }

@media (width < 72rem) {
  .dashboard { grid-template: "advice advice" "gauges pad" / minmax(20rem, 24rem) auto; padding: 0.5rem; }
}

/* A phone that's upright has room under the picture. */
@media (width < 44rem) {
  .dashboard { grid-template: "advice" "gauges" "pad" / minmax(0, 1fr); gap: 0.4rem; }
}

/* If it's short too, every panel is slimmer, to leave him in sight. */
@media (width < 30rem) and (height < 40rem) {
  .dashboard { gap: 0.2rem; padding: 0.3rem; }
}

/* The picture centers itself above a taller dashboard, and spills over behind it. */
@media (width < 72rem) and (height >= 32rem), (width < 30rem) {
  .game :global(.scene) { height: calc(100% - 5rem); overflow: visible; }
}

@media (width < 44rem) and (height >= 32rem), (width < 30rem) {
  .game :global(.scene) { height: calc(100% - 7rem); }
}

@media (height < 32rem) {
  .game.finished :global(.scene) { height: calc(100% - 5rem); overflow: visible; }
}

/* A phone that's on its side has a thumb at each edge, and the rest goes between them. */
@media (height < 32rem) and (width >= 30rem) {
  .dashboard { grid-template: "advice" "pad" / minmax(0, 1fr); padding: 0.4rem; }
  .dashboard :global(.gauges) { position: absolute; inset: auto min(11rem, 26vw + 1.7rem) 0.4rem; grid-area: auto; max-width: 21rem; margin-inline: auto; }
  .dashboard :global(.advice) { position: fixed; inset: 0.5rem 13.8rem auto 12rem; min-height: 0; padding: 0.25rem 0.6rem; }
}

/* On a small one there's no room for the hint up there, so it goes behind him, under the nameplate. */
@media (height < 32rem) and (30rem <= width < 50rem) {
  .dashboard :global(.advice) { inset: 4.7rem auto auto 0.5rem; width: max(12rem, 50vw - 8rem); }

  /* He stands a fifth of the picture's height left of its middle, so it moves over if it has to. */
  .game:not(.finished) :global(.scene) { left: max(0px, 12.8rem + 21vh - 50vw); overflow: visible; }
}
