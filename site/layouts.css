/* The layouts. Each panel's own sheet lays it out for a wide screen, and this one has all that
   changes with the screen, except for the title's forms, which are in src/panels/title.css.

   Layout     Begins below, in pixels   What it does
   stacked    1152 wide                 The hint goes above the gauges and the pad
   narrow     704 wide                  The dashboard is one column
   short      512 high                  The finish card is slimmer
   sideways   short, from 480 wide      The gauges go between the thumbs, and the hint at the top
   cramped    480 wide and 640 high     Every panel is slimmer

   A screen gets each layout that it fits, and a later one wins. After them come the parts that slim
   down in more than one. A rem is 16 pixels, unless the player has enlarged the text.

   This sheet comes before the panels' own, so each selector begins with .game, to outweigh them.
   If you add a size, add both sides of it to src/helpers/screens.tests. */

/* Stacked. The picture centers itself above the taller dashboard, and spills over behind it. */
@media (width < 72rem) {
  .game .dashboard { grid-template: "advice advice" "gauges pad" / minmax(20rem, 24rem) auto; padding: 0.5rem; }
  .game .scene { height: calc(100% - 5rem); overflow: visible; }
  .game .built .plate { max-width: min(18rem, 100vw - 12rem); }
}

/* Narrow. A phone that's upright has room under the picture. */
@media (width < 44rem) {
  .game .dashboard { grid-template: "advice" "gauges" "pad" / minmax(0, 1fr); gap: 0.4rem; }
  .game .scene { height: calc(100% - 7rem); }
  .game .scene .on-show { --brush: 20px; }
  .game .bar > button { padding-inline: 0.55rem; }
  .game .bar > h1, .game .bar > button span { position: absolute; clip-path: inset(50%); width: 1px; overflow: hidden; white-space: nowrap; }
}

/* Short. */
@media (height < 32rem) {
  .game.finished .scene { height: calc(100% - 5rem); overflow: visible; }
  .game .finish { bottom: 0.4rem; gap: 0.1rem 1rem; padding: 0.4rem 0.8rem; }
  .game .finish .verdict { font-size: 0.85rem; line-height: 1.2; }
  .game .finish dl { gap: 0.8rem; }
  .game .choices > button { padding-inline: 0.6rem; font-size: 0.85rem; }
}

/* Sideways. A phone that's on its side has a thumb at each edge, and the rest goes between them. */
@media (height < 32rem) and (width >= 30rem) {
  .game .dashboard { grid-template: "advice" "pad" / minmax(0, 1fr); padding: 0.4rem; }
  .game .scene { height: 100%; overflow: revert; }
  .game .dashboard .gauges { position: absolute; inset: auto min(11rem, 26vw + 1.7rem) 0.4rem; grid-area: auto; max-width: 21rem; margin-inline: auto; }
  .game .dashboard .advice { position: fixed; inset: 0.5rem 13.8rem auto 12rem; min-height: 0; padding: 0.25rem 0.6rem; }

  /* From 800 wide the hint is beside the nameplate, so a built street's Edit button wraps. */
  @media (width >= 50rem) {
    .game .built .plate { max-width: 11.2rem; }
    .game .built .tools { max-width: 13.2rem; }
  }

  /* Below that there's no room for the hint up there, so it goes behind him, under the nameplate. */
  @media (width < 50rem) {
    .game .dashboard .advice { inset: 4.7rem auto auto 0.5rem; width: max(12rem, 50vw - 8rem); flex-direction: column; align-items: start; gap: 0.2rem; }

    /* He stands a fifth of the picture's height left of its middle, so it moves over if it has to. */
    .game:not(.finished) .scene { left: max(0px, 12.8rem + 21vh - 50vw); overflow: visible; }
  }

  /* Below 704 the keys leave room for the gauges. */
  @media (width < 44rem) {
    .game .dashboard .pad { --key-width: min(4.6rem, 13vw); }
  }

  /* Below 640 each dial goes above its words. */
  @media (width < 40rem) {
    .game .gauges .gauge { flex-direction: column; gap: 0; text-align: center; }
    .game .gauge svg { flex: none; width: 3.2rem; }
  }
}

/* Cramped. On an upright phone that's short too, this leaves him in sight. */
@media (width < 30rem) and (height < 40rem) {
  .game .dashboard { gap: 0.2rem; padding: 0.3rem; }
  .game .dashboard .pad { --key-height: clamp(2.8rem, 10vh, 3.7rem); }
  .game .pair { row-gap: 0; padding-block: 0.25rem 0.1rem; }
  .game .pair > span { font-size: 0.7rem; line-height: 1.2; }
}

/* Large keys: narrow, or any touch screen. Sideways and cramped have their own limits on them. */
@media (width < 44rem), (pointer: coarse) {
  .game .pad { --key-width: min(4.6rem, 19vw); --key-height: 3.7rem; }
}

/* Slim header: short, or below 832 wide. Its buttons have only their icons. */
@media (height < 32rem), (width < 52rem) {
  .game > .top { padding: 0.5rem; }
  .game .plate { padding-inline: 0.9rem; }
  .game .plate h1 { font-size: 1.05rem; }
  .game .built .plate h1 { font-size: 0.95rem; line-height: 1.3rem; }
  .game .tools { gap: 0.25rem; }
  .game .tools button { padding-inline: 0.55rem; }
  .game .tools span { position: absolute; clip-path: inset(50%); width: 1px; overflow: hidden; white-space: nowrap; }

  /* Below 416 there's just room for five buttons beside the longest of the town's names. */
  @media (width < 26rem) {
    .game > .top { gap: 0.25rem; }
    .game .plate { padding-inline: 0.75rem; }
    .game .plate h1 { font-size: 1rem; }
    .game .tools { gap: 0.15rem; }
    .game .tools button { padding-inline: 0.45rem; }
  }
}

/* Slim hint: cramped, or below 360 wide. */
@media (width < 30rem) and (height < 40rem), (width < 22.5rem) {
  .game .advice { gap: 0.4rem; min-height: 0; padding: 0.25rem 0.4rem; }
  .game .advice button { gap: 0.25rem; padding-inline: 0.4rem; }
}

/* Small print in the hint: cramped, or short and below 800 wide. */
@media (width < 30rem) and (height < 40rem), (height < 32rem) and (width < 50rem) {
  .game .advice p { font-size: 0.8rem; line-height: 1.2; }
  .game .advice button { height: 2rem; min-height: 0; font-size: 0.85rem; }
}

/* Slim gauges: cramped, or below 360 wide, or both short and narrow. */
@media (width < 30rem) and (height < 40rem), (width < 22.5rem), (height < 32rem) and (width < 44rem) {
  .game .gauges { gap: 0.25rem; }
  .game .gauge { gap: 0.25rem; padding: 0.25rem 0.3rem; }
  .game .gauge :is(small, .surface) { font-size: 0.7rem; }
  .game .gauge strong { font-size: 0.95rem; }
}

/* Slim workshop: narrow or short. */
@media (width < 44rem), (height < 32rem) {
  .game .bar { gap: 0.3rem; padding: 0.25rem 0.5rem; }
  .game .inspector { gap: 0.3rem 0.5rem; padding: 0.4rem 0.5rem; }
  .game .inspector :is(input, select, button) { height: 2.1rem; }
}

/* Upright workshop: any screen that's no wider than it's high. The fields go under the picture, and
   keep one height, so that it doesn't jump when something is selected. */
@media (orientation: portrait) {
  .game .workshop { grid-template: "bar" auto "stage" minmax(0, 1fr) "inspector" min(16.5rem, 45%) / minmax(0, 1fr); }
}
