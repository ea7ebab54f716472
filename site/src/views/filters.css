.filters {
  display: flex;
  flex-wrap: wrap;
  gap: 8px 24px;
}

.chips {
  display: flex;
  max-width: 100%;
  flex-wrap: wrap;
  gap: 6px;
}

.filter {
  display: grid;
  justify-content: stretch;
  gap: 4px;
  height: auto;
  min-width: 76px;
  padding: 6px 9px 8px;
  border: 1px solid var(--border);
  background: var(--card);
  font-size: 0.875rem;
}

.filter[aria-pressed="true"] {
  border-color: var(--foreground);
  box-shadow: 0 0 0 1px var(--foreground);
  color: var(--foreground);
}

.lengths {
  color: var(--muted-foreground);
  font-size: 0.875rem;
}

@media (max-width: 600px) {
  .chips {
    flex-wrap: nowrap;
    overflow-x: auto;
    padding: 2px;
  }

  .filter {
    flex: none;
  }
}
