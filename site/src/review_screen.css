article { max-width: 48rem; margin-bottom: 1rem }
article > * { margin-block: 0 }
article h2 { display: flex; flex-wrap: wrap; gap: 0 .6rem; align-items: baseline; font-size: 1.2rem }
h2 small { font: normal .85rem var(--font-sans) }
.signature { flex: 1 1 14rem; overflow-wrap: anywhere }

/* A card keeps its size once its note has left the tray, so that those below it stay put. */
.choices { position: relative }
.choices .badge { position: absolute; inset-inline-end: 0; white-space: nowrap }
.gone { background: none; color: var(--muted-foreground) }
.gone button { visibility: hidden }
