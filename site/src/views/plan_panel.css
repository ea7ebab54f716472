.buttons {
  --gap: 2px;
}

.body {
  display: grid;
  grid-template-columns: minmax(0, 28fr) minmax(0, 72fr);
  gap: 12px 32px;
}

.total {
  --gain-size: 2.6rem;
}

.sum {
  margin-top: 8px;
  font-size: 0.85rem;
}

.sum span {
  white-space: nowrap;
}

ul {
  display: grid;
  grid-template-columns: repeat(auto-fill, minmax(min(26rem, 100%), 1fr));
  align-content: start;
  column-gap: 24px;
  margin: 0;
  padding: 0;
  list-style: none;
}

li {
  display: flex;
  align-items: center;
  gap: 10px;
  margin: 0;
  padding: 8px 0;
  border-top: 1px solid var(--border);
}

.what {
  display: grid;
  flex: 1;
  grid-template-columns: minmax(0, 1fr) auto;
  align-items: baseline;
  line-height: 1.3;
  overflow-wrap: anywhere;
}

small {
  grid-column: span 2;
}

small,
.alone {
  font-size: 0.8rem;
  color: var(--muted-foreground);
}

@media (max-width: 760px) {
  .body {
    grid-template-columns: minmax(0, 1fr);
  }
}
