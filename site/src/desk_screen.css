.watches { display: grid; grid-template-columns: repeat(auto-fill, minmax(min(100%, 19rem), 1fr)); gap: 1.5rem; align-items: start }
.watch { display: grid; gap: .5rem }
.watch h3 { font-family: inherit }

.shipmate {
  display: flex;
  gap: .75rem;
  align-items: center;
  padding: .6rem .8rem;
  border: 1px solid var(--border);
  border-radius: var(--radius);
  background: var(--card);
  color: inherit;
  text-decoration: none;
}
.shipmate:hover { border-color: var(--primary) }
.name { flex: 1; overflow-wrap: anywhere }
.invitation { color: var(--primary-text); font-size: .9rem; font-weight: 600 }
