.weeks :global(table) {
  min-width: 1100px;
  table-layout: fixed;
}

.weeks :global(th) {
  font-size: 0.8rem;
}

.weeks :global(th *) {
  overflow: visible;
  line-height: 1.15;
  white-space: normal;
}

.weeks :global(td) {
  padding-block: 4px;
}

.weeks :global(:is(th, td):nth-child(n + 2):nth-child(-n + 6)) {
  padding-inline: 7px;
}

.person {
  display: grid;
  font-weight: 600;
  line-height: 1.2;
}

.person small {
  overflow: hidden;
  color: var(--muted-foreground);
  font-size: 0.74rem;
  font-weight: 400;
  text-overflow: ellipsis;
}

.sum {
  color: var(--use-text, inherit);
}

.protected-key {
  margin-left: 0.75em;
}
