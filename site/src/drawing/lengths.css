svg { flex: none; border-radius: 10px; background: var(--walnut) }
path { fill: none; stroke: var(--ecru); stroke-width: 0.25 }
circle { fill: #c9975a }
text { fill: var(--gold); font-size: 1.1px; font-weight: 700; text-anchor: middle }
