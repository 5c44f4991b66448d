.peg { outline: none; -webkit-tap-highlight-color: transparent }
.peg.reachable, .peg.held, .peg.selectable { cursor: pointer }
.target { fill: transparent }
.shadow { fill: #0007 }

.tip .head { fill: #e2543f; stroke: var(--ecru); stroke-width: 0.25 }

.halo { fill: transparent; stroke: transparent; stroke-width: 0.12; transition: all 0.2s }
.reachable .halo { fill: #f2c35b2e; stroke: var(--gold) }
.reachable.chalking .halo { fill: #a9d6ff2e; stroke: var(--chalk) }
.held:hover .halo, .selectable:hover .halo { stroke: var(--ecru) }
.peg.reachable:hover .halo, .peg:focus-visible .halo { stroke: white; stroke-width: 0.25 }

.row-head circle { fill: #5b4130; stroke: #b98d5c; stroke-width: 0.12; transition: fill 0.3s }
.row-head text { fill: var(--ecru); font-size: 1.5px; font-weight: 700; text-anchor: middle; translate: 0 0.52px }
.row-head.next circle { fill: var(--gold); stroke: #7a5513 }
.row-head.next text { fill: var(--walnut) }
.row-head.lined_up circle { fill: #3d7a58; stroke: var(--ecru) }
.row-head.adrift circle { fill: #a8402f; stroke: var(--ecru) }
.row-head.lined_up, .row-head.adrift { scale: 0.75 }

.selected, .chalk-tip { fill: var(--chalk); stroke: var(--walnut); stroke-width: 0.12 }

.clash { stroke: #ff6a55; stroke-width: 0.34; stroke-linecap: round }
.clash .rim { stroke: #1c0f0a; stroke-width: 0.66 }

.beacon { fill: #7fe0ff55; stroke: #7fe0ff; stroke-width: 0.25; pointer-events: none; animation: flash 0.6s infinite alternate }

@keyframes flash { to { scale: 1.3; opacity: 0.35 } }
