@import "stet/look";

@palette { color: #c8402b; gray: warm }

:root {
  --ink: #2b2433;
  --paper: #fff7e6;
  --foot: #2f7de1;
  --head: #e2452c;
  --font-heading: "Rockwell", "Bookman Old Style", Georgia, "DejaVu Serif", serif;
}

.game { position: fixed; inset: 0; overflow: hidden; color: var(--ink); background: var(--sky); }
.scene { position: absolute; inset: 0; width: 100%; height: 100%; max-width: none; }

.game button { border: 2px solid var(--ink); border-radius: 0.6rem; font-weight: 600; min-height: 2.6rem; }
.game button:not(.primary) { background: var(--paper); color: var(--ink); }
.game button:not(.primary):enabled:hover { background: #ffe6ae; }

/* Each street has its own weather, and its own paint. */
.morning {
  --sky: linear-gradient(#a9dbe0, #fdf0cf 62%);
  --sun: #fff6c9;
  --cloud: #ffffffb0;
  --skyline: #d9dcd0;
  --haze: #fdf0d8;
  --haze-share: 48%;
  --far-pane: #46506e;
  --brick: #bf5f48;
  --pane: #3e566e;
  --board: #8f2b25;
  --paint: #2b5fd9;
}
