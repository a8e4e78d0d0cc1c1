.finish {
  position: absolute;
  inset: auto 0.5rem 1rem;
  display: flex;
  flex-wrap: wrap;
  justify-content: space-between;
  align-items: center;
  gap: 0.6rem 2rem;
  max-width: 48rem;
  margin-inline: auto;
  padding: 1rem 1.4rem;
  border: 2px solid var(--ink);
  border-radius: 0.8rem;
  background: var(--paper);
}

h2 { flex: 1 0 100%; margin: 0; font: 700 clamp(1.05rem, 2.4vw, 1.5rem) var(--font-heading); color: inherit; overflow-wrap: anywhere; }
.verdict { flex: 1 0 100%; margin: 0; font-weight: 600; color: #a62c19; }
dl { display: flex; gap: clamp(1rem, 3vw, 1.8rem); margin: 0; }
dt { font-size: 0.8rem; color: #685d6e; }
dd { margin: 0; font-size: 1.15rem; font-weight: 700; }
.choices { display: flex; gap: 0.5rem; }
.arriving { pointer-events: none; }

@media (prefers-reduced-motion: no-preference) {
  .finish { animation: arrive 0.6s 0.5s backwards; }
}

@keyframes arrive {
  from { opacity: 0; translate: 0 2rem; }
}
