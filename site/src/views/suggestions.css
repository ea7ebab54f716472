.heading {
  margin-top: 6px;
  line-height: 1.3;
}

h3 {
  font-size: 1rem;
}

small {
  display: block;
  color: var(--muted-foreground);
  font-size: 0.8rem;
}

.options {
  --gain-size: 1.05rem;
  max-height: 19rem;
  margin: 0;
  padding: 0;
  overflow-y: auto;
  list-style: none;
}

li {
  display: flex;
  align-items: center;
  gap: 7px;
  margin: 0;
  padding: 7px 2px 7px 0;
  border-top: 1px solid var(--border);
}

.letter {
  flex: none;
  width: 22px;
  border-radius: 4px;
  background: var(--focus);
  color: #161310;
  font-size: 0.8rem;
  font-weight: 700;
  line-height: 22px;
  text-align: center;
}

.what {
  flex: 1;
  line-height: 1.3;
}

.when {
  font-size: 0.87rem;
  font-weight: 600;
}

.losers {
  margin: 0;
  padding: 0;
  border: 0;
  overflow-wrap: anywhere;
}

summary {
  margin: 0;
  padding: 0;
  font-size: 0.8rem;
  font-weight: 400;
}

.more {
  align-self: start;
  font-size: 0.85rem;
}
