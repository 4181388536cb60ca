.wake { pointer-events: none }
.heap.ringed { cursor: pointer }
.current, .next, .cross { fill: none; stroke: var(--drift); stroke-width: 11; stroke-linecap: round }
.current { stroke-dasharray: 20 24 }
.next { stroke-width: 7; stroke-dasharray: 2 17 }
marker { overflow: visible; fill: var(--drift) }
.swept, .cross { stroke: var(--peril) }
.cross { stroke-width: 15 }

.slick { fill: var(--drift); fill-opacity: 0.4 }
.cargo { fill: #46308f; stroke: #f6ecff; stroke-width: 4; stroke-linejoin: round }
.tally { fill: #46308f; stroke: #f6ecff; stroke-width: 6 }
text { fill: #fff; font: bold 92px var(--font-sans); text-anchor: middle; dominant-baseline: central }
text.long { font-size: 78px; letter-spacing: -5px }
