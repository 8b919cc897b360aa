.keepsake {
  width: 100%;
  max-width: 48rem;
  margin-inline: auto;
  padding: clamp(1.5rem, 7vw, 4rem);
  border: 1px solid var(--paper-edge);
  outline: 3px double var(--paper-edge);
  outline-offset: -.7rem;
  box-shadow: 0 .5rem 2rem rgb(0 0 0 / .08);
}

.dedication, .colophon { display: grid; gap: .4rem; justify-items: center; text-align: center; overflow-wrap: anywhere }
.dedication { margin-bottom: 2.25rem }
.dedication > * { margin-block: 0 }
.dedication .eyebrow { margin-top: 1.5rem }
h1 { font-size: clamp(2.2rem, 7vw, 3.2rem); line-height: 1.1 }
.colophon { padding-top: 1.75rem; border-top: 1px solid var(--paper-edge); font-family: var(--font-heading); font-style: italic }

figure { margin: 0; padding-block: 1.5rem; border-top: 1px solid var(--paper-edge); break-inside: avoid }
blockquote { margin: 0; padding: 0; border: 0; color: inherit }
figcaption { margin-top: .6rem; text-align: end; color: var(--muted-foreground); font-size: .9rem }
figcaption strong { font: italic 1.15rem var(--font-heading); color: var(--brass) }

/* Each page starts on a sheet of its own, so that none is handed out with another on it. */
@media print {
  .keepsake { max-width: none; padding: 1rem 2rem; border: 0; outline: 0; box-shadow: none; background: none }
  .keepsake + .keepsake { break-before: page }
  figure { padding-block: 1rem }
}
