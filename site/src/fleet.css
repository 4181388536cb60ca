.fleet { padding: 0.45rem 0.8rem 0.5rem; border: 1px solid var(--rule); border-radius: 10px; background: var(--panel); transition: border-color 0.3s }
.fleet.to-move { border-color: var(--timber) }
header { display: flex; justify-content: space-between; align-items: baseline; gap: 0.5rem }
h2 { margin: 0; font: bold 1.15rem var(--font-heading); color: var(--timber) }
h2 small { font: 0.8rem var(--font-sans); color: var(--faint) }
.spare { margin: 0; font-size: 0.76rem; color: var(--calm) }
.score { margin: 0; font-size: 0.8rem; color: var(--faint) }
.score b { font: bold 1.25rem var(--font-heading); color: var(--timber) }

ul { display: grid; grid-template-columns: repeat(3, 1fr); gap: 0.5rem; margin: 0; padding: 0; list-style: none }
li { margin: 0 }
li button { display: grid; justify-items: center; gap: 0; width: 100%; padding: 0.2rem 0; border-radius: 8px; color: var(--ink); font-size: 0.82rem; line-height: 1.25; opacity: 1; cursor: default }
li button:enabled { cursor: pointer }
li button:enabled:hover, li button[aria-pressed="true"] { background: #22395e }
li svg { width: 100%; height: clamp(3rem, 12vh - 2.7rem, 5.5rem) }
li small { font-size: 0.76rem; color: var(--faint) }
li.at-risk small { color: var(--peril) }

/* A phone hasn't room for the spare nail between the name and the score. */
@media (max-width: 30rem) {
  header:has(.spare) { flex-wrap: wrap; row-gap: 0 }
  .spare { order: 1; width: 100% }
}
