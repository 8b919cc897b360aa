article { max-width: 48rem; margin-bottom: 1rem }
article > * { margin-block: 0 }
article h2 { display: flex; flex-wrap: wrap; gap: 0 .6rem; align-items: baseline; font-size: 1.2rem }
h2 small { font: normal .85rem var(--font-sans) }
.signature { flex: 1 1 14rem; overflow-wrap: anywhere }
