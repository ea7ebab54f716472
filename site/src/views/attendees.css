.attendees {
  margin: 6px 0 0;
  padding: 0;
  border: 0;
}

summary {
  width: fit-content;
  min-height: 0;
  margin: 0;
  padding: 0;
  font-size: 1rem;
  font-weight: 600;
  line-height: 1.3;
}

small {
  color: var(--muted-foreground);
  font-size: 0.8rem;
  font-weight: 400;
}

ul {
  --gain-size: 1.05rem;
  max-height: 16rem;
  margin: 4px 0 0;
  padding: 0;
  overflow-y: auto;
  list-style: none;
}

li {
  display: grid;
  grid-template-columns: minmax(0, 1fr) auto auto;
  align-items: center;
  gap: 0 7px;
  margin: 0;
  padding: 3px 2px 3px 0;
  border-top: 1px solid var(--border);
  line-height: 1.3;
}

li small {
  grid-column: 1 / -1;
}

em {
  font-size: 0.87rem;
}

.who {
  font-size: 0.87rem;
  font-weight: 600;
  overflow-wrap: anywhere;
}
