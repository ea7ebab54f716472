.editor {
  --code-min-height: 12rem;
  --code-max-height: 42dvh;
  width: min(62rem, 94vw);
  max-width: none;
}

form {
  display: grid;
  grid-template-columns: minmax(0, 1fr);
  gap: 10px;
  max-width: none;
}

.mistake {
  min-height: 1.5em;
}

.help {
  color: var(--muted-foreground);
  font-size: 0.85rem;
}

.help strong,
.help code {
  color: var(--foreground);
}

.help dl {
  display: grid;
  grid-template-columns: auto minmax(0, 1fr);
  gap: 3px 14px;
  margin: 6px 0 0;
}

.help :is(dt, dd) {
  margin: 0;
}

@media (max-width: 760px) {
  .help dl {
    grid-template-columns: minmax(0, 1fr);
  }
}
