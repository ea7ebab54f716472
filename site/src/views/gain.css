.gain {
  color: var(--use-text, var(--muted-foreground));
  font: 700 var(--gain-size, 1.15rem) / 1.15 var(--font-heading);
  white-space: nowrap;
}
