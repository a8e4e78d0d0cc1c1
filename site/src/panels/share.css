.share { background: var(--paper); color: var(--ink); }
h2 { margin: 0; font: 700 1.3rem var(--font-heading); overflow-wrap: anywhere; }
p { margin: 0; }
input { width: 100%; margin-block: 0.5rem 0; }
footer { display: flex; justify-content: end; align-items: center; gap: 0.5rem; }
span { flex: 1; font-weight: 600; }
