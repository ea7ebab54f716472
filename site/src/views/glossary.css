.glossary {
  display: grid;
  grid-template-columns: repeat(auto-fit, minmax(14rem, 1fr));
  gap: 12px 32px;
  margin: 8px 16px 0;
  font-size: 0.85rem;
}

dt {
  color: var(--foreground);
  font-weight: 600;
}

dd {
  margin: 0;
  color: var(--muted-foreground);
}
