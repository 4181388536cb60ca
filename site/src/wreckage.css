/* Each piece is styled as it ends up, and its animation says where it comes from. */
.wreckage { pointer-events: none }
.flotsam { opacity: 0; animation: drift 3.2s ease-out }
.flying-nail { opacity: 0; stroke: #fff; stroke-width: 11; stroke-linecap: round; animation: fly 0.9s cubic-bezier(0.7, 0, 1, 0.6) }
/* A faded caption is hidden too, since a test takes transparent text to be showing. */
text { visibility: hidden; opacity: 0; fill: var(--ink); stroke: var(--night); stroke-width: 14; stroke-linejoin: round; paint-order: stroke; font: bold 56px var(--font-heading); text-anchor: middle; animation: rise 3s }
text.costly { fill: var(--peril); font-size: 68px }

/* With no animation to show it, a caption stays until the next order. */
@media (prefers-reduced-motion: reduce) {
  text { visibility: visible; opacity: 1 }
}

@keyframes drift {
  from { translate: 0 0; rotate: 0deg }
  from, 65% { opacity: 1 }
}

@keyframes fly {
  from { translate: 0 0 }
  from, 97% { opacity: 1 }
}

@keyframes rise {
  20%, 80% { visibility: visible; opacity: 1 }
  to { translate: 0 -50px }
}
