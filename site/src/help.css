.help { width: min(54rem, 100vw - 1.5rem); max-width: none }
header { display: flex; justify-content: space-between; align-items: center }
.tale { margin: 0.5rem 0 1rem; font: italic 1.1rem / 1.35 var(--font-heading); color: var(--ink) }
.lessons { display: grid; grid-template-columns: repeat(auto-fit, minmax(13rem, 1fr)); gap: 1rem }
figure { margin: 0 }
figure svg { display: block; width: 100%; border-radius: 8px; background: linear-gradient(#8c3a4e, #124b72 45%) }
figcaption { margin-top: 0.4rem; font-size: 0.88rem; color: var(--ink) }
figcaption b { color: var(--gold) }
.pull { stroke: #ffd0b8; stroke-width: 3; stroke-dasharray: 7 8 }

.wide { grid-column: 1 / -1; display: grid; grid-template-columns: repeat(auto-fit, minmax(13rem, 1fr)); align-items: center; gap: 0 1rem }
.wide p { margin: 0 0 0.4rem }
.ray, .current, .course { fill: none; stroke-width: 8; stroke-linecap: round }
.ray { stroke: var(--gold); stroke-width: 4; stroke-dasharray: 3 15 }
.current { stroke: var(--drift); stroke-dasharray: 20 24 }
.course { stroke: var(--ink) }
.spare-nail .course { stroke-width: 5 }
.arrow { fill: var(--drift) }

.fine-print { display: flex; flex-wrap: wrap; gap: 1rem 2rem; margin-top: 1rem; padding-top: 1rem; border-top: 1px solid var(--rule); font-size: 0.88rem }
.fine-print ul { flex: 3 1 22rem; margin: 0 }
.fine-print :global(dl) { flex: 1 1 11rem; margin: 0; row-gap: 0 }
.fine-print :global(dl > *) { min-height: 0; padding-block: 0.1rem; border: 0 }
.fine-print li + li { margin-top: 0.4rem }
