.top {
  position: absolute;
  inset: 0 0 auto;
  display: flex;
  justify-content: space-between;
  align-items: start;
  gap: 0.5rem;
  padding: 1rem;
}

/* An enamel street sign. */
.plate {
  position: relative;
  padding: 0.6rem 1.2rem 0.7rem;
  border-radius: 0.6rem;
  background: #1f3f77;
  color: white;
  outline: 2px solid white;
  outline-offset: -6px;
  box-shadow: 0 3px 0 #0004;
  white-space: nowrap;
}

h1 { margin: 0; font-size: 1.5rem; line-height: 1.25; color: inherit; }
p { display: flex; justify-content: space-between; gap: 1rem; margin: 0; font-size: 0.85rem; }
.progress { white-space: nowrap; }
[role="timer"] { font-variant-numeric: tabular-nums; }

/* A tag that's stuck across the nameplate's lower edge. */
.unsaved { position: absolute; inset: auto 0.8rem -0.35rem; border-radius: 0.3rem; background: #a62c19; font-size: 0.75rem; line-height: 1.3; text-align: center; }

.tools { display: flex; flex-wrap: wrap; justify-content: end; gap: 0.4rem; }

@media (width < 52rem), (height < 32rem) {
  .top { padding: 0.5rem; }
  .plate { padding-inline: 0.9rem; }
  h1 { font-size: 1.05rem; }
  .tools { gap: 0.25rem; }
  .tools button { padding-inline: 0.55rem; }
  .tools span { position: absolute; clip-path: inset(50%); width: 1px; overflow: hidden; white-space: nowrap; }
}

/* An upright phone has just room for five buttons beside the longest name. */
@media (width < 26rem) {
  .top { gap: 0.25rem; }
  .plate { padding-inline: 0.75rem; }
  h1 { font-size: 1rem; }
  .tools { gap: 0.15rem; }
  .tools button { padding-inline: 0.45rem; }
}

/* A built street may have a longer name, and its Edit button wraps where there's room for only five. */
.built .plate { min-width: 9rem; }
.built h1 { overflow: hidden; text-overflow: ellipsis; }

@media (width < 72rem) {
  .built .plate { max-width: min(18rem, 100vw - 12rem); }
}

@media (height < 32rem) and (width >= 50rem) {
  .built .plate { max-width: 11.2rem; }
  .built .tools { max-width: 13.2rem; }
}

@media (width < 52rem), (height < 32rem) {
  .built h1 { font-size: 0.95rem; line-height: 1.3rem; }
}
