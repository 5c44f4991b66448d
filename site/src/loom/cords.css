path { fill: none }

.guide { stroke: var(--gold); stroke-width: 0.09; opacity: 0.6 }
.guide.aimed { stroke: var(--ecru); stroke-width: 0.5; opacity: 0.9 }
.guide.chalking { stroke: var(--chalk) }
.guide.chalking.aimed { stroke-width: 0.2 }
.outlook { stroke: var(--ecru); stroke-width: 0.22; stroke-dasharray: 0.3 0.2; opacity: 0.7 }
.in-hand { stroke: var(--ecru); stroke-width: 0.5; stroke-linecap: round }
.shadow { stroke: #0006; stroke-width: 0.7; translate: 0.1px 0.2px }
.twist { stroke: #5a432626; stroke-width: 0.62; stroke-dasharray: 0.1 0.233 }

.length {
  fill: var(--gold);
  stroke: var(--walnut);
  stroke-width: 0.5;
  stroke-linejoin: round;
  paint-order: stroke;
  font-size: 1.25px;
  font-weight: 700;
  text-anchor: middle;
  translate: 0 0.43px;
}

@media (width < 36rem) {
  .length { font-size: 1.55px }
}
