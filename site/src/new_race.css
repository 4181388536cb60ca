label { margin-top: 0.8rem }
.rivals { display: grid; gap: 0.5rem; margin: 1rem 0 }
.rivals button { display: grid; justify-content: start; justify-items: start; gap: 0.1rem; padding: 0.7rem 1rem; border: 1px solid var(--rule); border-radius: 8px; text-align: start; white-space: normal; cursor: pointer }
.rivals button:hover { border-color: var(--gold); background: #22395e }
b { font: bold 1.15rem var(--font-heading) }
small { color: var(--faint) }
