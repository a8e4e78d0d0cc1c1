.town-map { width: min(60rem, 100vw - 1.5rem); max-width: none; background: var(--paper); }

header { display: flex; flex-wrap: wrap; align-items: start; gap: 0.5rem; }
h2 { margin: 0; font: 700 1.6rem var(--font-heading); }
p { margin: 0; }

ol {
  display: grid;
  grid-template-columns: repeat(auto-fill, minmax(15rem, 1fr));
  gap: 0.9rem;
  margin: 0;
  padding: 0;
  list-style: none;
  outline: none;
}

li { position: relative; margin: 0; }

/* These lie over the thumbnail's ground, and leave its curves in view. */
.own-tools {
  position: absolute;
  inset: 0 0 auto;
  aspect-ratio: 2;
  display: flex;
  justify-content: end;
  align-items: end;
  gap: 0.3rem;
  padding: 0.3rem 0.45rem;
  pointer-events: none;
}

.town-map .own-tools button { height: 2.2rem; min-height: 0; padding-inline: 0.6rem; font-size: 0.85rem; pointer-events: auto; }

.street {
  display: grid;
  grid-template-columns: 100%;
  justify-items: start;
  align-content: start;
  gap: 0;
  width: 100%;
  height: 100%;
  padding: 0 0 0.6rem;
  overflow: hidden;
}

.street[aria-current="true"] { box-shadow: 0 0 0 3px #f0bd4a; }
strong { max-width: 100%; overflow: hidden; text-overflow: ellipsis; padding: 0.5rem 0.8rem 0; font: 700 1.1rem var(--font-heading); }
small { padding-inline: 0.8rem; font-weight: 400; }
.so-far { font-weight: 700; color: #a62c19; }

svg { width: 100%; height: auto; aspect-ratio: 2; background: var(--sky); }
svg :global(.trail) { --brush: 24px; }
.silhouette { fill: var(--ink); stroke: var(--ink); stroke-width: 12; }
