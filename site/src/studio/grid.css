/* A finger on the grid can't scroll the dialog, so the grid is never as tall as that. */
#grid {
  width: min(100%, 100svh - 6rem);
  margin-inline: auto;
  border-radius: 6px;
  cursor: crosshair;
  touch-action: none;
}

.rule { stroke: #33231b30; stroke-width: 0.1 }
.cursor { fill: none; stroke-width: 0.4 }
#grid:focus-visible .cursor { stroke: #1ea7dd }
