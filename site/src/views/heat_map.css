.heat-map {
  position: relative;
  display: grid;
  grid-template-columns: repeat(5, 1fr);
  overflow: hidden;
  border-radius: 4px;
  cursor: crosshair;
  touch-action: none;
  user-select: none;
}

.column {
  padding: 0 1.5px;
}

.cell {
  height: var(--slot-height);
  background: color-mix(in oklab, var(--use) var(--heat), var(--track));
  transition: background-color 0.35s;
}

.cell:nth-child(4n + 5) {
  border-top: 1px solid var(--card);
}

.cell.unworked {
  background: none;
}

/* The shadow veils all that's outside the brush. */
.brush {
  position: absolute;
  border: 2px solid var(--foreground);
  border-radius: 4px;
  box-shadow: 0 0 0 100vmax color-mix(in srgb, var(--card) 62%, transparent);
  pointer-events: none;
}
