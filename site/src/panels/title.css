.title {
  position: absolute;
  inset: 2.2rem 0.8rem auto;
  width: fit-content;
  max-width: 33rem;
  margin-inline: auto;
  padding: 1.1rem 1.8rem 1.3rem;
  border-radius: 0.9rem;
  background: var(--board);
  color: #fff3d0;
  outline: 2px solid #f6cf6a;
  outline-offset: -9px;
  box-shadow: 0 5px 0 #0003;
  text-align: center;
  pointer-events: none;
}

/* The two ropes that it hangs by. */
.title::before {
  content: "";
  position: absolute;
  inset: -7rem 18% 100%;
  border-inline: 3px solid var(--ink);
}

.raised { translate: 0 -22rem; }

p { margin: 0; font-size: 1rem; line-height: 1.35; text-wrap: balance; }

.name {
  margin-bottom: 0.3rem;
  font: 700 clamp(1.6rem, 4.4vw, 2.9rem) / 1.15 var(--font-heading);
  color: #ffdf87;
  text-shadow: 3px 3px 0 #40100d;
}

i { font-weight: 400; }

/* It hangs between the nameplate and the buttons, or else below them. */
@media (78rem <= width < 104rem) {
  .title { inset-inline: 14rem 35rem; }
  .name { font-size: 2.4rem; }
}

@media (width < 78rem) {
  .title { top: 6rem; }
}

/* The ladder's top is under a third of the way down the picture, so a short screen needs a small title. */
@media (width < 78rem) and (height < 58rem), (height < 39.5rem) {
  .title { padding: 0.6rem 1.1rem 0.7rem; outline-offset: -6px; }
  p { font-size: 0.8rem; }
  .name { margin-bottom: 0.1rem; font-size: 1.4rem; text-shadow: 2px 2px 0 #40100d; }
}

@media (width < 52rem) and (height < 58rem) {
  .title { top: 4.9rem; }
}

/* On these there's room only for the name. */
@media (28rem <= width < 78rem) and (32rem <= height < 46rem), (32rem <= height < 39.5rem), (width < 50rem) and (height < 32rem) {
  .title { top: 4.5rem; padding-block: 0.55rem; }
  .name { margin: 0; font-size: 1.2rem; }
  .name + p { display: none; }
}

@media (height < 32rem) {
  .title { inset: 5.5rem auto auto 0.8rem; max-width: min(19rem, 50vw - 20vh - 1rem); }
  .title::before { display: none; }
}

/* The hint has the left of a small phone. */
@media (height < 32rem) and (width < 50rem) {
  .title { inset: 3.6rem 0.5rem auto auto; max-width: 16rem; }
}

/* On a narrow one it fits between the nameplate and the buttons, even if those take two rows. */
@media (height < 32rem) and (width < 30rem) {
  .title { padding-inline: 0.8rem; }
  .name { font-size: 0.95rem; }
}

@media (height < 32rem) and (width < 22.5rem) {
  .title { right: 3rem; max-width: 7.3rem; }
}

@media (prefers-reduced-motion: no-preference) {
  .title { transition: translate 0.7s ease-in; }
}
