#grid { width: 100%; border-radius: 6px; cursor: crosshair; touch-action: none }
.rule { stroke: #33231b30; stroke-width: 0.1 }
.cursor { fill: none; stroke-width: 0.4 }
#grid:focus-visible .cursor { stroke: #1ea7dd }
