.title {
  position: absolute;
  inset: 6rem 0.8rem auto;
  width: fit-content;
  max-width: 33rem;
  margin-inline: auto;
  padding: 0.6rem 1.1rem 0.7rem;
  border-radius: 0.9rem;
  background: var(--board);
  color: #fff3d0;
  outline: 2px solid #f6cf6a;
  outline-offset: -6px;
  box-shadow: 0 5px 0 #0003;
  text-align: center;
  pointer-events: none;
}

/* The two ropes that it hangs by. */
.title::before {
  content: "";
  position: absolute;
  inset: -7rem 18% 100%;
  border-inline: 3px solid var(--ink);
}

.raised { translate: 0 -22rem; }

p { margin: 0; font-size: 0.8rem; line-height: 1.35; text-wrap: balance; }

.name {
  margin-bottom: 0.1rem;
  font: 700 1.4rem / 1.15 var(--font-heading);
  color: #ffdf87;
  text-shadow: 2px 2px 0 #40100d;
}

i { font-weight: 400; }

/* The ladder's top is under a third of the way down the picture, so the room for the title goes
   mostly by height. Above is its small form, which hangs below the nameplate and the buttons. A
   screen gets either that or just one of the five below, so none of them overrides another. */

/* Full. */
@media (height >= 58rem), (width >= 78rem) and (height >= 39.5rem) {
  .title { padding: 1.1rem 1.8rem 1.3rem; outline-offset: -9px; }
  p { font-size: 1rem; }
  .name { margin-bottom: 0.3rem; font-size: clamp(1.6rem, 4.4vw, 2.9rem); text-shadow: 3px 3px 0 #40100d; }

  /* There's room for it between the nameplate and the buttons, though at first only off center. */
  @media (width >= 78rem) {
    .title { top: 2.2rem; }
  }

  @media (78rem <= width < 104rem) {
    .title { inset-inline: 14rem 35rem; }
    .name { font-size: 2.4rem; }
  }
}

/* Small and high, under the slim header. */
@media (width < 52rem) and (46rem <= height < 58rem), (width < 28rem) and (39.5rem <= height < 46rem) {
  .title { top: 4.9rem; }
}

/* Name only. */
@media (32rem <= height < 39.5rem), (28rem <= width < 78rem) and (32rem <= height < 46rem) {
  .title { top: 4.5rem; padding-block: 0.55rem; }
  .name { margin: 0; font-size: 1.2rem; }
  .name + p { display: none; }

  @media (78rem <= width < 104rem) {
    .title { inset-inline: 14rem 35rem; }
  }
}

/* Left corner, on a short screen that's wide. */
@media (height < 32rem) and (width >= 50rem) {
  .title { inset: 5.5rem auto auto 0.8rem; max-width: min(19rem, 50vw - 20vh - 1rem); }
  .title::before { display: none; }
}

/* Right corner, on any other short screen, since the hint may have the left. */
@media (height < 32rem) and (width < 50rem) {
  .title { inset: 3.6rem 0.5rem auto auto; max-width: 16rem; padding-block: 0.55rem; }
  .name { margin: 0; font-size: 1.2rem; }
  .title::before, .name + p { display: none; }

  /* It shrinks to fit between the nameplate and the buttons, even if those take two rows. */
  @media (width < 30rem) {
    .title { padding-inline: 0.8rem; }
    .name { font-size: 0.95rem; }
  }

  @media (width < 22.5rem) {
    .title { right: 3rem; max-width: 7.3rem; }
  }
}

@media (prefers-reduced-motion: no-preference) {
  .title { transition: translate 0.7s ease-in; }
}
