.round { display: flex; align-items: center; gap: 0.6rem; color: var(--faint); white-space: nowrap }
.tide { display: flex; gap: 3px }
.tide i { width: 0.5rem; height: 0.9rem; border-radius: 2px; background: #2f8fb5 }
.tide .ebbed { background: var(--rule) }
.tide .now { background: var(--gold) }

.outcome { display: grid; gap: 1rem; padding: 1.4rem; border: 1px solid var(--gold); border-radius: 10px; background: radial-gradient(at top, #2c3a5c, var(--panel)) }
h2 { margin: 0; font: bold 2rem var(--font-heading); text-align: center }
.quay { margin: 0; color: var(--timber) }
.quay span { display: grid; grid-template-columns: repeat(15, 1fr); gap: 3px; min-height: 1.6rem; padding: 0.3rem 0 2px; border-bottom: 4px solid var(--timber-dark) }
.quay i { aspect-ratio: 1; border: 2px solid #f6ecff; border-radius: 2px; background: linear-gradient(45deg, #0000 47%, #f6ecff 0 53%, #0000 0), linear-gradient(-45deg, #0000 47%, #f6ecff 0 53%, #0000 0), #46308f; animation: unload 0.4s backwards }
.account { margin: -0.6rem 0 0; font-size: 0.88rem; color: var(--faint) }

details { margin: 0; padding: 0; border: 0; font-size: 0.82rem; color: var(--faint) }
summary { padding: 0; min-height: 0; font-weight: normal }
.log { margin: 0.3rem 0; padding: 0; list-style: none }

@keyframes unload {
  from { opacity: 0; translate: 0 -1rem }
}
