@import "stet/look";

/* Navy ink on warm paper. Each screen's own rules are in the .css file beside it. */
@palette { color: #1d4f91; gray: warm }

:root {
  --font-heading: "Iowan Old Style", "Palatino Linotype", Palatino, Georgia, "Liberation Serif", serif;
  --font-size: 16px;
  --paper: light-dark(#fdf8ec, #26221a);
  --paper-edge: light-dark(#e6d9b8, #4a4130);
  --brass: light-dark(#85601a, #dcb566);
  --sea: linear-gradient(170deg, #0e213d, #1a4278);
}

h1 { font-size: 2rem }
h2 { font-family: var(--font-heading); font-size: 1.4rem }
h1, h2, h3 { overflow-wrap: anywhere }
.brand { font-family: var(--font-heading); font-size: 1.2rem }
.short-form { max-width: 28rem }
.voyage-heading { display: flex; flex-wrap: wrap; gap: 0 .75rem; font-size: .9rem; overflow-wrap: anywhere }
.voyage-heading + * { margin-top: .75rem }
.voyage-heading a { margin-inline-start: auto }
main .alert { max-width: none; margin-block: 1rem }
.voyage-heading strong { color: var(--brass) }

/* A note's own words, wherever they're shown. */
.words { font-family: var(--font-heading); font-size: 1.2rem; line-height: 1.55; white-space: pre-wrap; overflow-wrap: anywhere }
.paper { background: var(--paper); border-color: var(--paper-edge) }
.eyebrow { font-size: .8rem; font-weight: 600; letter-spacing: .09em; text-transform: uppercase; color: var(--brass) }

/* The one thing on a screen to do next. */
.banner {
  --brass: #e6c67f;
  display: grid;
  gap: .9rem;
  justify-items: start;
  padding: clamp(1.25rem, 4vw, 2.5rem);
  border-radius: calc(var(--radius) * 2);
  background: var(--sea);
  color: #fdf8ec;
}
.banner > * { margin-block: 0 }
@media (min-width: 60rem) {
  .banner {
    min-height: 16rem;
    padding-right: 24rem;
    align-content: center;
    background: url(./ship.svg) right 2.5rem center / 19rem no-repeat, var(--sea);
  }
}
.banner h2 { font-size: clamp(1.7rem, 5vw, 2.75rem); line-height: 1.1; color: inherit }
.banner p { max-width: 40rem }
.banner a:not(.button) { color: inherit; text-decoration: underline; text-underline-offset: .2em }
.banner .primary { background: #f2c230; border-color: #f2c230; color: #1b1d22 }
.banner .primary:disabled { opacity: 1; background: rgb(255 255 255 / .14); border-color: transparent; color: #c9d4e5 }

@media print {
  .screen-only, .shell > header { display: none }

  /* Otherwise a full last sheet of passes would be followed by a blank one. */
  main:has(.passes) { padding-block: 0 }
}

.welcome {
  display: grid;
  grid-template-columns: repeat(auto-fit, minmax(min(100%, 20rem), 27rem));
  gap: 2.5rem 5rem;
  place-content: center;
  align-items: center;
  min-height: 100dvh;
  padding: 2rem 1.25rem;
  background: var(--sea);
}
.welcome > .stack { --gap: 1.25rem; color: #fdf8ec; font-size: 1.15rem }
.welcome > .stack::before { content: ""; height: clamp(7rem, 20vw, 14rem); background: url(./ship.svg) left / contain no-repeat }
.welcome h1 { font-size: clamp(2.4rem, 6vw, 3.6rem); line-height: 1.05; color: inherit }

.sign-in { width: 100%; max-width: 27rem; margin-inline: auto }
.signed-out { visibility: hidden }
.sign-in-again { width: 26rem; border: 0; background: none; box-shadow: none }
.sign-in-again[open] { display: grid; gap: 1rem }
.sign-in-again > .row { order: -1 }
.sign-in-again::backdrop { background: var(--background) }

/* A question may have a line for each thing that it asks about. */
[role="alertdialog"] p { white-space: pre-line; overflow-wrap: anywhere }
