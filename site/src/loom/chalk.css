.chalk { --dot: 0.34px; fill: none; stroke-linecap: round; stroke-dasharray: 0 0.62 }
.chalk.selected { --dot: 0.48px }

.rim { stroke: var(--walnut); stroke-width: calc(var(--dot) + 0.16px) }
.dots { stroke: var(--chalk); stroke-width: var(--dot) }
