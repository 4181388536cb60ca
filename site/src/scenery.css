.rim { fill: #13213d; stroke: var(--gold); stroke-width: 7 }
.water { stroke: var(--gold); stroke-width: 4 }
.wave { fill: none; stroke: #9fe0f0; stroke-width: 2.5; opacity: 0.08 }
.lane { fill: none; stroke: #bfe9f5; stroke-width: 192; opacity: 0.05 }
.ray { stroke: var(--gold); stroke-width: 3.5; stroke-dasharray: 3 15; stroke-linecap: round; opacity: 0.6 }
.rim-text { fill: var(--gold); font: 46px var(--font-heading); text-anchor: middle; dominant-baseline: central }
.harbor-name { letter-spacing: 12px }
.course-arrow { fill: var(--gold); opacity: 0.4 }
.lagoon { fill: #239a9f; fill-opacity: 0.7; stroke: var(--gold); stroke-width: 4 }

.house, .dome, .wall { stroke: var(--tar); stroke-width: 4; stroke-linejoin: round }
.house { fill: #f1e2bf }
.dome { fill: #35b8b0 }
.wall { fill: #d09a35 }
.arch { fill: #5b3812 }
