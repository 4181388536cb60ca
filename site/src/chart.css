.chart { display: block; width: 100%; user-select: none; -webkit-tap-highlight-color: transparent }

.glare { fill: #ff6a4d; opacity: 0.28; transition: opacity 0.5s }
.pull { stroke: #ffd0b8; stroke-width: 7; stroke-dasharray: 18 26; stroke-linecap: round; animation: draw-in 1.2s linear infinite }
.lee { fill: var(--calm); opacity: 0.2 }
.pulling .glare { opacity: 0.75 }
.pulling .pull { animation-duration: 0.2s }

.vessel, .pennant { transition: transform 0.6s ease-in-out, opacity 1.5s }
.vessel.sunk { opacity: 0 }
.shadow { fill: #04101f; opacity: 0.3 }
.selected .shadow { fill: #fff3d1; opacity: 0.45; scale: 1.12 1.3; stroke: #fff; stroke-width: 5 }
.pennant circle { fill: var(--night); stroke: var(--timber); stroke-width: 4 }
.pennant text { fill: var(--timber); font: bold 31px var(--font-sans); text-anchor: middle; dominant-baseline: central }

@keyframes draw-in {
  to { stroke-dashoffset: -44 }
}
