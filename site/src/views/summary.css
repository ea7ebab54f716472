.summary {
  --bar-height: 26px;
  display: grid;
  gap: 8px;
}

.caption {
  color: var(--muted-foreground);
}

.caption strong {
  color: var(--foreground);
}

dl {
  display: grid;
  grid-template-columns: repeat(4, 1fr);
  gap: 8px 16px;
  min-height: 4.6rem;
  margin: 2px 0 0;
}

dt {
  color: var(--muted-foreground);
  font-size: 0.85rem;
  white-space: nowrap;
}

dd {
  margin: 0;
}

.figure {
  color: var(--use-text, inherit);
  font: 700 1.75rem/1.15 var(--font-heading);
  white-space: nowrap;
}

.change {
  font-size: 0.78rem;
  font-weight: 600;
}

@media (max-width: 600px) {
  dl {
    grid-template-columns: 1fr 1fr;
  }
}
