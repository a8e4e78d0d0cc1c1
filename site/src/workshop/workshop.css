/* Nothing lies over the picture above the ground, so whatever is being moved can be seen. */
.workshop {
  position: absolute;
  inset: 0;
  display: grid;
  grid-template: "bar bar" auto "stage inspector" minmax(0, 1fr) / minmax(0, 1fr) clamp(17.5rem, 28vw, 22rem);
}

.workshop :global(.inspector) { grid-area: inspector; }

.bar {
  grid-area: bar;
  display: flex;
  align-items: center;
  gap: 0.4rem;
  padding: 0.5rem 0.8rem;
  background: #1f3f77;
}

h1 { margin: 0 0.8rem 0 0; font-size: 1.3rem; color: white; }

/* In two columns, everything that can be added fits on a phone. */
.bar :global([role="menu"]) { display: grid; grid-template-columns: 1fr 1fr; gap: 0.2rem; width: max-content; }
.bar :global([role="menuitem"]) { min-height: 2.3rem; }

.stage { grid-area: stage; position: relative; overflow: hidden; }
.stage input { position: absolute; inset: auto 1rem 0.1rem; width: auto; height: 1.7rem; min-height: 0; margin: 0; accent-color: #ffc23d; }

.refusal, .unsaved {
  position: absolute;
  margin: 0;
  padding: 0.25rem 0.6rem;
  border-radius: 0.4rem;
  background: #a62c19;
  color: white;
  font-size: clamp(0.8rem, 2.2vmin, 1.1rem);
  font-weight: 600;
  line-height: 1.15;
  pointer-events: none;
}

.refusal { inset: auto 0.3rem 0.2rem; width: fit-content; margin-inline: auto; text-align: center; }
.unsaved { inset: 0.3rem auto auto 0.3rem; }
