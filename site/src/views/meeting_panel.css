.worst-day {
  display: grid;
  grid-template-columns: auto minmax(0, 1fr);
  align-items: center;
  gap: 4px 8px;
  margin: 0;
  color: var(--muted-foreground);
  font-size: 0.78rem;
}

figcaption {
  grid-column: span 2;
  margin: 0;
  font-size: 0.85rem;
}

h2 {
  overflow-wrap: anywhere;
}

.removal {
  display: flex;
  align-items: center;
  gap: 10px;
  margin-top: auto;
  padding: 10px 2px 0 0;
  border-top: 1px solid var(--border);
  font-size: 0.93rem;
  font-weight: 600;
}

.removal span {
  flex: 1;
}
