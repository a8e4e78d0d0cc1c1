.pad {
  display: flex;
  justify-content: space-between;
  gap: 0.5rem;
  touch-action: none;
  user-select: none;
  -webkit-user-select: none;
}

.pair {
  display: grid;
  grid-template-columns: auto auto;
  gap: 0.1rem 0.3rem;
  padding: 0.35rem 0.35rem 0.15rem;
  border-radius: 0.7rem;
  background: var(--ink);
}

span { grid-column: span 2; text-align: center; font-size: 0.8rem; line-height: 1.4; color: #d5ccd9; }
.pad button { width: var(--key-width, 3.2rem); height: var(--key-height, 2.9rem); padding: 0; font-size: 1.3rem; }
.pad .pair button[aria-pressed="true"]:enabled { background: #ffc23d; }

@media (pointer: coarse), (width < 44rem) {
  .pad { --key-width: min(4.6rem, 19vw); --key-height: 3.7rem; }
}

/* These leave room for the gauges between them, or else for the picture above. */
@media (height < 32rem) and (30rem <= width < 44rem) {
  .pad { --key-width: min(4.6rem, 13vw); }
}

@media (width < 30rem) and (height < 40rem) {
  .pad { --key-height: clamp(2.8rem, 10vh, 3.7rem); }
  .pair { row-gap: 0; padding-block: 0.25rem 0.1rem; }
  span { font-size: 0.7rem; line-height: 1.2; }
}
