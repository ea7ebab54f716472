.heading {
  margin-top: 6px;
  line-height: 1.3;
}

h3 {
  font-size: 1rem;
}

small {
  display: block;
  color: var(--muted-foreground);
  font-size: 0.8rem;
}

.options {
  --gain-size: 1.05rem;
  max-height: 25rem;
  margin: 0;
  padding: 0;
  overflow-y: auto;
  list-style: none;
}

li {
  display: grid;
  grid-template-columns: auto minmax(0, 1fr) auto auto;
  align-items: center;
  gap: 0 7px;
  margin: 0;
  padding: 5px 2px 5px 0;
  border-top: 1px solid var(--border);
  line-height: 1.3;
}

li > :is(small, .losers) {
  grid-column: 2 / -1;
}

.letter {
  width: 22px;
  border-radius: 4px;
  background: var(--focus);
  color: #161310;
  font-size: 0.8rem;
  font-weight: 700;
  line-height: 22px;
  text-align: center;
}

.when {
  font-size: 0.87rem;
  font-weight: 600;
}

.losers {
  margin: 0;
  padding: 0;
  border: 0;
  overflow-wrap: anywhere;
}

summary {
  width: fit-content;
  min-height: 0;
  margin: 0;
  padding: 0;
  font-size: 0.8rem;
  font-weight: 400;
}

.more {
  align-self: start;
  font-size: 0.85rem;
}
