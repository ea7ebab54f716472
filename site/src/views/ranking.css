/* The table fills the panel, and scrolls where it would otherwise make it taller. */
.meetings {
  flex: 1 1 0;
  min-height: 26rem;
}

.meetings :global(table) {
  min-width: 0;
  table-layout: fixed;
}

.meetings :global(:is(th, td):nth-child(n + 2)) {
  width: 4.9rem;
  padding-left: 0;
}

.meetings :global(th),
.meetings :global(th *) {
  overflow: visible;
  font-size: 0.8rem;
  white-space: normal;
  line-height: 1.15;
}

.meetings :global(tr:has([aria-current="true"])) {
  --row-background: color-mix(in srgb, var(--scrap) 13%, var(--card));
}

.title {
  display: grid;
  grid-template-columns: 1.5rem minmax(0, 1fr);
  line-height: 1.25;
  overflow-wrap: anywhere;
  white-space: normal;
}

.rank {
  grid-row: span 3;
  color: var(--muted-foreground);
  font-size: 0.8rem;
  line-height: 1.5;
}

.name {
  display: block;
  font-weight: 600;
  text-align: start;
  white-space: inherit;
}

/* The look highlights it, but a plain button keeps its usual text colour. */
@media (forced-colors: active) {
  .name[aria-current="true"] {
    color: HighlightText;
  }
}

.title small {
  font-size: 0.76rem;
  color: var(--muted-foreground);
}

.title .badge {
  padding-block: 0;
  font-size: 0.7rem;
  line-height: 1.3;
}

.cost {
  display: flex;
  height: 5px;
  margin-top: 3px;
}

.cost span {
  background: var(--use);
  transition: width 0.3s;
}

.broken-count {
  font: 700 1.25rem var(--font-heading);
}

.amount {
  font-size: 0.9rem;
  color: var(--use-text);
}

@media (max-width: 600px) {
  .meetings :global(:is(th, td):nth-child(n + 2)) {
    width: 3.5rem;
    padding-inline: 0;
  }

  .meetings :global(:is(th, td):first-child) {
    padding-right: 0;
  }

  .meetings :global(th button) {
    margin-inline: 0;
    padding-inline: 0;
  }

  .meetings :global(th button svg) {
    display: none;
  }

  .name {
    font-size: 0.87rem;
  }

  .amount {
    font-size: 0.78rem;
  }

  .meetings :global(th *) {
    font-size: 0.72rem;
  }
}
