.helm { display: grid; grid-template: "close-up orders" 1fr "close-up spare" "close-up give" "headings headings" / auto minmax(0, 1fr); gap: 0.55rem 0.9rem; padding: 0.7rem; border: 1px solid var(--rule); border-radius: 10px; background: var(--panel) }

.close-up { grid-area: close-up; height: clamp(10.5rem, 30vh - 2.5rem, 14.5rem); border-radius: 8px; background: #124b72 }
.close-up.exposed { background: linear-gradient(#8c3a4e, #124b72 45%) }
.close-up text { fill: var(--ink); font: 19px var(--font-sans); text-anchor: middle }
.close-up marker { overflow: visible; fill: var(--gold) }
.field { stroke: var(--gold); stroke-width: 1.5; stroke-dasharray: 5 6; stroke-opacity: 0.55 }
.turntable { transition: transform 0.35s }

.orders { grid-area: orders; display: flex; flex-direction: column; gap: 0.3rem }
.give { grid-area: give }
h2 { margin: 0; font: bold 1.3rem var(--font-heading) }
h2 small { font: 0.8rem var(--font-sans); color: var(--faint) }
p { margin: 0; font-size: 0.88rem; line-height: 1.35 }
.premise { color: var(--gold) }
.haul { color: var(--drift); font-weight: bold }
/* It takes no room when it's empty, but stays there for a screen reader to listen to. */
.haul:empty { position: absolute }
.blockade { font-size: 0.8rem; color: #dcc994 }

.spare-switch { grid-area: spare; display: grid }
.spare-switch label { font-size: 0.88rem }
.spare-switch small { font-size: 0.76rem; line-height: 1.3; color: var(--faint) }

.headings { grid-area: headings; display: grid; grid-template-columns: repeat(5, minmax(0, 1fr)); gap: 0.3rem }
.headings button { display: flex; flex-direction: column; justify-content: start; align-items: center; gap: 0; min-height: 6.6rem; padding: 0.2rem 0; border: 1px solid var(--rule); border-radius: 8px; font-size: 0.8rem; line-height: 1.25; text-align: center; cursor: pointer }
.headings button:disabled { opacity: 0.4; cursor: default }
.headings button:enabled:hover { background: #1b2f4f }
.headings button[aria-pressed="true"] { border-color: var(--gold); background: #22395e; box-shadow: 0 0 0 1px var(--gold) }
.headings svg { width: 3.1rem; height: 3.1rem }
.headings small { font-size: 0.72rem; color: var(--faint) }
.headings .toll { color: var(--calm) }
.late, .headings .late, .headings .costly .toll { color: var(--peril) }

@media (max-width: 56rem) {
  .helm { grid-template-areas: "close-up orders" "spare spare" "headings headings" "give give"; grid-template-rows: none }
}

@media (max-width: 30rem) {
  .close-up { height: 10rem }
  .headings small { font-size: 0.64rem }
}
