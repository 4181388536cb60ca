.plank polygon { fill: var(--timber); stroke: var(--tar); stroke-width: 2; stroke-linejoin: round; transition: fill 0.25s }
.plank.outer polygon { fill: var(--timber-dark) }
.plank.doomed polygon { fill: #f0604d }
.gap { fill: none; stroke: var(--timber); stroke-width: 1.2; stroke-dasharray: 3 5; opacity: 0.55 }
.keel { fill: #6b3d1e; stroke: var(--tar); stroke-width: 2; stroke-linejoin: round }
.crate { fill: #46308f; stroke: #f6ecff; stroke-width: 1.5; stroke-linejoin: round }

.head { fill: #161b24; stroke: #fff; stroke-width: 2 }
.nail.doomed .head { fill: #d80f1f; stroke-width: 2.5 }
.halo { fill: none; stroke: #fff; stroke-width: 2.5; animation: tremble 1.3s ease-out infinite }

@keyframes tremble {
  from { scale: 0.6 }
  to { scale: 1.5; opacity: 0 }
}
