.fleet { padding: 0.45rem 0.8rem 0.5rem; border: 1px solid var(--rule); border-radius: 10px; background: var(--panel); transition: border-color 0.3s }
.fleet.to-move { border-color: var(--timber) }
header { display: flex; justify-content: space-between; align-items: baseline; gap: 0.5rem }
h2 { margin: 0; font-size: 1.15rem; color: var(--timber) }
h2 small { font: 0.8rem var(--font-sans); color: var(--faint) }
.score { margin: 0; font-size: 0.8rem; color: var(--faint) }
.score b { font: bold 1.25rem var(--font-heading); color: var(--timber) }

ul { display: grid; grid-template-columns: repeat(3, 1fr); gap: 0.5rem; margin: 0; padding: 0; list-style: none }
li { display: grid; justify-items: center; margin: 0; font-size: 0.82rem; line-height: 1.25 }
li svg { width: 100%; height: clamp(3rem, 12vh - 2.7rem, 5.5rem) }
li small { font-size: 0.76rem; color: var(--faint) }
li.at-risk small { color: var(--peril) }
