@import "stet/look";

@palette { color: #c8402b; gray: warm }

:root {
  --ink: #2b2433;
  --paper: #fff7e6;
  --paint: #e2452c;
  --foot: #2f7de1;
  --head: #e2452c;
  --font-heading: "Rockwell", "Bookman Old Style", Georgia, "DejaVu Serif", serif;
}

.game { position: fixed; inset: 0; overflow: hidden; color: var(--ink); background: #fbe9c8; }
.scene { position: absolute; inset: 0; width: 100%; height: 100%; max-width: none; }
.prop { fill: #b98a62; stroke: var(--ink); stroke-width: 4; }
