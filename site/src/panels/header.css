.top {
  position: absolute;
  inset: 0 0 auto;
  display: flex;
  justify-content: space-between;
  align-items: start;
  gap: 0.5rem;
  padding: 1rem;
}

/* An enamel street sign. */
.plate {
  position: relative;
  padding: 0.6rem 1.2rem 0.7rem;
  border-radius: 0.6rem;
  background: #1f3f77;
  color: white;
  outline: 2px solid white;
  outline-offset: -6px;
  box-shadow: 0 3px 0 #0004;
  white-space: nowrap;
}

h1 { margin: 0; font-size: 1.5rem; line-height: 1.25; color: inherit; }
p { display: flex; justify-content: space-between; gap: 1rem; margin: 0; font-size: 0.85rem; }
.progress { white-space: nowrap; }
[role="timer"] { font-variant-numeric: tabular-nums; }

/* A tag that's stuck across the nameplate's lower edge. */
.unsaved { position: absolute; inset: auto 0.8rem -0.35rem; border-radius: 0.3rem; background: #a62c19; font-size: 0.75rem; line-height: 1.3; text-align: center; }

.tools { display: flex; flex-wrap: wrap; justify-content: end; gap: 0.4rem; }

/* A built street may have a longer name. */
.built .plate { min-width: 9rem; }
.built h1 { overflow: hidden; text-overflow: ellipsis; }
