@import "stet/look";
@import "./layouts.css";

@palette { color: #c8402b; gray: warm }

:root {
  --ink: #2b2433;
  --paper: #fff7e6;
  --foot: #2f7de1;
  --head: #e2452c;
  --font-heading: "Rockwell", "Bookman Old Style", Georgia, "DejaVu Serif", serif;
}

.game { position: fixed; inset: 0; overflow: hidden; outline: none; color: var(--ink); background: var(--sky); }
.scene { position: absolute; inset: 0; width: 100%; height: 100%; max-width: none; }

/* A lesson looks like an old film, so that it isn't taken for the player's own go. */
.scene.lesson { filter: sepia(0.55) brightness(0.86); }

.game button { border: 2px solid var(--ink); border-radius: 0.6rem; font-weight: 600; min-height: 2.6rem; }
.game button:not(.primary, .danger) { background: var(--paper); color: var(--ink); }
.game button:not(.primary, .danger):enabled:hover { background: #ffe6ae; }

/* A question is centered, so each answer keeps to its own half of the screen, 2rem from the middle. */
.game .confirm { padding-inline: min(1.5rem, 4vw); overflow-wrap: anywhere; }
.confirm .confirm-buttons { display: flex; flex-wrap: nowrap; align-items: stretch; justify-content: space-between; gap: 0; }
.confirm .confirm-buttons button { flex: none; width: calc(50% - 2rem); height: auto; padding: 0.2rem 0.3rem; line-height: 1.2; white-space: normal; }
.yes-on-left .confirm .confirm-buttons { flex-direction: row-reverse; }

/* The pad has the bottom of the screen. */
.toasts { --toasts-inset: 5.5rem 0.5rem auto auto; }

/* Each street has its own weather, and its own paint. */
.morning {
  --sky: linear-gradient(#a9dbe0, #fdf0cf 62%);
  --sun: #fff6c9;
  --cloud: #ffffffb0;
  --skyline: #d9dcd0;
  --haze: #fdf0d8;
  --haze-share: 48%;
  --far-pane: #46506e;
  --brick: #bf5f48;
  --pane: #3e566e;
  --board: #8f2b25;
  --paint: #2b5fd9;
}

.rain {
  --sky: linear-gradient(#73899f, #c9d5d8 62%);
  --sun: transparent;
  --cloud: #5f748bb0;
  --skyline: #a3b3bf;
  --haze: #a9bac6;
  --haze-share: 62%;
  --far-pane: #2d3b55;
  --brick: #8e5653;
  --pane: #f3cf7a;
  --board: #17485c;
  --paint: #ffd23f;
}

.afternoon {
  --sky: linear-gradient(#5fb3e4, #e4f4ef 62%);
  --sun: #fffbe0;
  --cloud: #ffffffe0;
  --skyline: #b7d6df;
  --haze: #f4f6ea;
  --haze-share: 36%;
  --far-pane: #2d4a6e;
  --brick: #a9523f;
  --pane: #3e566e;
  --board: #1f5a46;
  --paint: #e0308a;
}

.dusk {
  --sky: linear-gradient(#4b3f84, #d9718a 42%, #ffc07a 72%);
  --sun: #ffe3a1;
  --cloud: #ffc9b880;
  --skyline: #b9708f;
  --haze: #6f4a82;
  --haze-share: 74%;
  --far-pane: #ffcf70;
  --pane-share: 38%;
  --brick: #6e3a48;
  --pane: #ffd473;
  --board: #2c2656;
  --paint: #4df0c8;
}

.snow {
  --sky: linear-gradient(#0f1638, #34477f 65%);
  --sun: #f1f3ff;
  --cloud: #ffffff14;
  --skyline: #283868;
  --haze: #303f73;
  --haze-share: 78%;
  --far-pane: #ffc85c;
  --pane-share: 42%;
  --brick: #8a4a52;
  --pane: #ffd473;
  --board: #7c1f3a;
  --paint: #ffb627;
}

/* Rain and snow are a tile that slides down over the picture. */
.sky-fall { position: absolute; inset: -320px 0 0; pointer-events: none; }
.rain .sky-fall { --fall-time: 0.55s; background: url(./weather/rain.svg); }
.snow .sky-fall { --fall-time: 7s; background: url(./weather/snow.svg); }

@media (prefers-reduced-motion: no-preference) {
  .sky-fall { animation: fall var(--fall-time, 0s) linear infinite; }
}

@keyframes fall {
  to { translate: 0 320px; }
}
