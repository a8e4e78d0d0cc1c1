.pad {
  display: flex;
  justify-content: space-between;
  gap: 0.5rem;
  touch-action: none;
  user-select: none;
  -webkit-user-select: none;
}

.pair {
  display: grid;
  grid-template-columns: auto auto;
  gap: 0.1rem 0.3rem;
  padding: 0.35rem 0.35rem 0.15rem;
  border-radius: 0.7rem;
  background: var(--ink);
}

span { grid-column: span 2; text-align: center; font-size: 0.8rem; line-height: 1.4; color: #d5ccd9; }
.pad button { width: var(--key-width, 3.2rem); height: var(--key-height, 2.9rem); padding: 0; font-size: 1.3rem; }
.pad .pair button[aria-pressed="true"]:enabled { background: #ffc23d; }
