.inspector {
  display: grid;
  grid-template-columns: repeat(2, minmax(0, 1fr));
  align-content: start;
  gap: 0.8rem 0.6rem;
  padding: 0.8rem;
  overflow-y: auto;
  background: var(--paper);
}

label { gap: 0.1rem; font-size: 0.8rem; line-height: 1.2; }
input, select { width: 100%; min-width: 0; height: 2.4rem; min-height: 0; font-size: 1rem; }
.inspector button { min-width: 0; height: 2.4rem; min-height: 0; padding: 0; touch-action: manipulation; }
p { grid-column: span 2; margin: 0; font-size: 0.9rem; color: #685d6e; }

.chooser { grid-column: span 2; display: grid; grid-template-columns: minmax(0, 1fr) 2.6rem; gap: 0.4rem; }

/* A new shape may raise a question, and the page isn't told where a phone's own list was tapped. */
@supports (appearance: base-select) {
  .shape, .shape::picker(select) { appearance: base-select; }
  .shape { align-items: center; }
  .shape::picker-icon { display: none; }
  .shape option { min-height: 2.4rem; }
}

.measure { display: grid; grid-template-columns: 2.2rem minmax(0, 1fr) 2.2rem; gap: 0.1rem; }
.measure label { grid-column: span 3; }
.measure input { padding-inline: 0; text-align: center; appearance: textfield; }
.measure input::-webkit-inner-spin-button { display: none; }
