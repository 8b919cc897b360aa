.tally {
  margin-inline-start: .4em;
  padding: .1em .5em;
  border-radius: 1em;
  background: var(--primary);
  color: var(--primary-foreground);
  font-size: .8em;
}
