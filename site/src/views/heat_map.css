.heat-map {
  position: relative;
  display: grid;
  grid-template-columns: repeat(5, 1fr);
  overflow: hidden;
  border-radius: 4px;
  cursor: crosshair;
  touch-action: none;
  user-select: none;
}

.column {
  padding: 0 1.5px;
}

.cell {
  height: var(--slot-height);
  background: color-mix(in oklab, var(--use) var(--heat), var(--track));
  transition: background-color 0.35s;
}

.cell:nth-child(4n + 5) {
  border-top: 1px solid var(--card);
}

.cell.unworked {
  background: none;
}

/* The shadow veils all that's outside the brush. */
.brush {
  position: absolute;
  border: 2px solid var(--foreground);
  border-radius: 4px;
  box-shadow: 0 0 0 100vmax color-mix(in srgb, var(--card) 62%, transparent);
  pointer-events: none;
}

/* A marker takes half its column, so that a new time can overlap the old one. */
.marker {
  position: absolute;
  max-width: 9.6%;
  margin-left: 10%;
  display: grid;
  place-content: center;
  border: 1px solid var(--card);
  border-radius: 3px;
  background: var(--use);
  color: #161310;
  font-size: 9px;
  font-weight: 700;
  line-height: 1;
  pointer-events: none;
}

.marker.use-meeting {
  margin-left: 0.4%;
  color: var(--card);
}
