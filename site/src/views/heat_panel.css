.chart {
  --slot-height: 10px;
  display: grid;
  grid-template-columns: 2.5rem minmax(0, 1fr);
  align-items: start;
}

.days {
  display: grid;
  grid-column: 2;
  grid-template-columns: repeat(5, 1fr);
  gap: 3px;
  margin-bottom: 2px;
}

.days button {
  padding-inline: 0;
}

/* Each label is centred on the line where its hour begins. */
.hours {
  display: flex;
  flex-direction: column;
  justify-content: space-between;
  grid-column: 1;
  height: calc(40 * var(--slot-height));
  color: var(--muted-foreground);
  font-size: 0.72rem;
  line-height: 0;
}

.scale {
  display: flex;
  align-items: center;
  gap: 4px;
  color: var(--muted-foreground);
  font-size: 0.72rem;
}

.scale span {
  width: 30px;
  height: 8px;
  border-radius: 2px;
  background: linear-gradient(to right in oklab, var(--track), var(--use));
}

.days [aria-pressed="true"],
.presets [aria-pressed="true"] {
  background: var(--foreground);
  color: var(--card);
}

.presets {
  margin-top: 4px;
}

.presets,
.key-row {
  --gap: 6px;
}

.key-row button {
  padding-inline: 7px;
  font-size: 0.8rem;
}

.brushed {
  min-height: 2.9em;
  color: var(--muted-foreground);
  font-size: 0.85rem;
}

.brushed strong {
  color: var(--foreground);
}
