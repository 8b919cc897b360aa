.voyages { display: grid; grid-template-columns: repeat(auto-fill, minmax(min(100%, 19rem), 1fr)); gap: 1rem }

/* Each voyage is a book, with its spine down one side. */
a.card {
  display: grid;
  gap: .4rem;
  align-content: start;
  border-inline-start: .6rem solid var(--primary);
  color: inherit;
  text-decoration: none;
}
a.card:hover { border-color: var(--primary) }
a.card > * { margin-block: 0 }
a.card .row { margin-top: .6rem }
