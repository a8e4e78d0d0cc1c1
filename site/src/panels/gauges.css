.gauges { display: flex; gap: 0.5rem; }

.gauge {
  --level: #6fcf8f;
  display: flex;
  flex: 1;
  align-items: center;
  gap: 0.6rem;
  min-width: 0;
  padding: 0.55rem 0.7rem;
  border-radius: 0.7rem;
  background: var(--ink);
  color: var(--paper);
}

.hard { --level: #ffc23d; }
.slipping { --level: #ff7a66; }
.idle { --level: #b5abbd; }

/* A dial shrinks a little to make room for its words. */
svg { width: clamp(3.6rem, 6vw, 5.2rem); min-width: 2.6rem; }
p { flex: none; display: grid; margin: 0; line-height: 1.2; white-space: nowrap; }
small, .surface { font-size: 0.8rem; color: #d5ccd9; }
strong { font-size: 1.15rem; font-variant-numeric: tabular-nums; color: var(--level); }

.dial, .warning-band, .used { fill: none; stroke-width: 12; }
.dial { stroke: #ffffff26; }
.warning-band { stroke: #ff7a6659; stroke-dasharray: 0 75 25; }
.used { stroke: var(--level); }
.needle { fill: var(--paper); }
.idle .needle { opacity: 0.35; }
.hub { stroke: var(--paper); stroke-width: 2.5; }
.foot .hub { fill: var(--foot); }
.head .hub { fill: var(--head); }
