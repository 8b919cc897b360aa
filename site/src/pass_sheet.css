/* Passes are plain blocks, one under another, since browsers keep those whole on a sheet more
   reliably than a grid's cells. Neighbors share a cutting line. */
.passes { max-width: 50rem; margin-inline: auto }
.cutting { margin-bottom: -1px; padding: .55rem; border: 1px dashed #8a8a8a; break-inside: avoid }
.stack > p { margin-block: 0; outline: 0 }

.pass {
  display: grid;
  grid-template-columns: minmax(0, 1fr) 17rem;
  border: 1px solid var(--brass);
  border-inline-start: .6rem solid var(--primary);
  border-radius: .5rem;
  overflow-wrap: anywhere;
  line-height: 1.3;
  print-color-adjust: exact;
}
.pass :where(.holder, p, h2, dl, dd) { margin: 0 }

.holder { display: grid; grid-template-columns: minmax(0, 1fr); gap: .6rem; align-content: space-between; padding: .9rem 1.1rem }
.masthead { display: flex; gap: 1rem; justify-content: space-between; align-items: start }
.masthead .eyebrow { display: flex; flex: none; gap: .4rem; align-items: center }
.masthead :global(.hoist) { min-width: 0; gap: .2rem; padding-inline: .4rem }
.masthead :global(.hoist span) { width: 1.4rem }
h2 { font-size: 2rem; line-height: 1.1 }
h2.long { font-size: 1.15rem }
.watch-name { font: italic 1.15rem var(--font-heading); color: var(--brass) }
.passage { padding-top: .5rem; border-top: 3px double var(--paper-edge); font-family: var(--font-heading) }
.passage .muted { font-style: italic; font-size: .9rem }

.stub { display: grid; grid-template-columns: minmax(0, 1fr); gap: 0; align-content: center; padding: .7rem 1rem; border-inline-start: 1px solid var(--paper-edge) }
dt { font-size: .72rem; font-weight: normal; color: var(--muted-foreground) }
dd { font-size: .9rem; font-weight: 600 }
dd + dt { margin-top: .45rem }
.code, .sign-in-name { font-family: ui-monospace, Menlo, Consolas, "Liberation Mono", monospace }
.code { font-size: 1.2rem; color: var(--primary-text); white-space: nowrap }

@media screen and (max-width: 40rem) {
  .pass { grid-template-columns: minmax(0, 1fr) }
  .stub { border-inline-start: 0; border-top: 1px solid var(--paper-edge) }
}

@media print { .passes { margin-top: 0 } }
