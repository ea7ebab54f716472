.ground-rules {
  flex: none;
  max-height: 8rem;
  margin: 0;
  padding: 6px 10px;
  overflow-y: auto;
  overflow-wrap: anywhere;
  border-radius: var(--radius);
  background: var(--track);
  font-size: 0.8rem;
  list-style: none;
}

li {
  margin: 0;
}
