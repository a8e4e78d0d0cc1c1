.advice {
  display: flex;
  align-items: center;
  justify-content: space-between;
  gap: 0.4rem 1rem;
  min-height: 4.6rem;
  padding: 0.6rem 1.1rem;
  border: 2px solid var(--ink);
  border-radius: 0.7rem;
  background: var(--paper);
}

p { margin: 0; font-size: clamp(0.9rem, 1.3vw, 1.1rem); line-height: 1.35; text-wrap: pretty; }
strong { font: 700 clamp(1.05rem, 2vw, 1.5rem) var(--font-heading); color: #a62c19; }
b span { white-space: nowrap; }
b :global(svg) { display: inline; }
button { flex: none; }
.lesson { background: #ffe6ae; }

@media (prefers-reduced-motion: no-preference) {
  .fallen { animation: bump 0.35s; }
}

@keyframes bump {
  40% { translate: 0 -0.8rem; }
}
