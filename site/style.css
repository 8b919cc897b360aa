@import "stet/look";

/* Navy ink on warm paper. Each screen's own rules are in the .css file beside it. */
@palette { color: #1d4f91; gray: warm }

:root {
  --font-heading: "Iowan Old Style", "Palatino Linotype", Palatino, Georgia, "Liberation Serif", serif;
  --font-size: 16px;
  --paper: light-dark(#fdf8ec, #26221a);
  --paper-edge: light-dark(#e6d9b8, #4a4130);
  --brass: light-dark(#85601a, #dcb566);
  --night: #12294a;
}

h1 { font-size: 2rem }
h2 { font-size: 1.35rem }
h1, h2, h3 { overflow-wrap: anywhere }
.brand { font-family: var(--font-heading); font-size: 1.2rem }
.short-form { max-width: 28rem }
.voyage-heading { display: flex; flex-wrap: wrap; gap: 0 .75rem; margin-bottom: -1rem; font-size: .9rem; overflow-wrap: anywhere }
.voyage-heading strong { color: var(--brass) }

/* A note's own words, wherever they're shown. */
.words { font-family: var(--font-heading); font-size: 1.2rem; line-height: 1.55; white-space: pre-wrap; overflow-wrap: anywhere }
.paper { background: var(--paper); border-color: var(--paper-edge) }
.eyebrow { font-size: .8rem; font-weight: 600; letter-spacing: .09em; text-transform: uppercase; color: var(--brass) }

/* The one thing on a screen to do next. */
.banner {
  --brass: #e6c67f;
  display: grid;
  gap: .9rem;
  justify-items: start;
  padding: clamp(1.25rem, 4vw, 2.5rem);
  border-radius: calc(var(--radius) * 2);
  background: linear-gradient(160deg, var(--night), #1d4f91);
  color: #fdf8ec;
}
.banner h2 { font-size: clamp(1.7rem, 5vw, 2.75rem); line-height: 1.1; color: inherit }
.banner p { max-width: 40rem }
.banner a:not(.button) { color: inherit; text-decoration: underline; text-underline-offset: .2em }
.banner .primary { background: #f2c230; border-color: #f2c230; color: #1b1d22 }

@media print { .screen-only { display: none } }

.welcome {
  display: grid;
  grid-template-columns: repeat(auto-fit, minmax(min(100%, 20rem), 27rem));
  gap: 2.5rem 5rem;
  place-content: center;
  align-items: center;
  min-height: 100dvh;
  padding: 2rem 1.25rem;
  background: linear-gradient(var(--night), #1d4f91);
}
.welcome > .stack { --gap: 1.25rem; color: #fdf8ec; font-size: 1.15rem }
.welcome h1 { font-size: clamp(2.4rem, 6vw, 3.6rem); line-height: 1.05; color: inherit }

.sign-in { width: 100%; max-width: 27rem; margin-inline: auto }
.signed-out { visibility: hidden }
.sign-in-again { width: 26rem; border: 0; background: none; box-shadow: none }
.sign-in-again[open] { display: grid; gap: 1rem }
.sign-in-again > .row { order: -1 }
.sign-in-again::backdrop { background: var(--background) }
