.surf { fill: none; stroke: #cdeef7; stroke-width: 7; stroke-dasharray: 70 22 14 22; stroke-linecap: round; opacity: 0.45 }
.rock { fill: #221f38; stroke: #090814; stroke-width: 12; stroke-linejoin: round }
.lit { fill: #5a567f }
.half-lit { fill: #373356 }
.shade { fill: #131124 }
.vein { fill: none; stroke: #ff7a5c; stroke-width: 4; stroke-linejoin: round; opacity: 0.75 }
.brass { fill: var(--gold); stroke: var(--tar); stroke-width: 3.5; stroke-linejoin: round }
.caught { stroke: #e6edf7; stroke-width: 7; stroke-linecap: round; animation: catch 0.2s 0.8s backwards }

@keyframes catch {
  from { opacity: 0 }
}
