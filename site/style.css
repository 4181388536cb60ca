@import "stet/look";

@palette { color: #e9b949; gray: cool }

:root {
  --font-heading: "Iowan Old Style", "Palatino Linotype", Palatino, Georgia, "Liberation Serif", serif;
  --night: #0a1424;
  --panel: #111f35;
  --rule: #27395a;
  --ink: #f3ead6;
  --faint: #a9b6cb;
  --gold: #e9b949;
  --peril: #ff9484;
  --calm: #8ff0cf;
  --drift: #d9c2ff;
  --tar: #2a1708;
}

.saffron { --timber: #ffcb52; --timber-dark: #eda72c }
.pearl { --timber: #f2f7fb; --timber-dark: #c2d5e6 }

body, main { background: var(--night); color: var(--ink) }

main {
  display: grid;
  grid-template: "chart masthead" auto "chart quarterdeck" 1fr / minmax(0, calc(100dvh - 1.5rem)) minmax(26rem, 30rem);
  justify-content: center;
  align-items: start;
  gap: 0.5rem 1.5rem;
  min-height: 100dvh;
  padding: 0.75rem 1rem;
}

.masthead { grid-area: masthead }
.chart { grid-area: chart; position: sticky; top: 0.75rem }
.quarterdeck { grid-area: quarterdeck; display: grid; grid-template-columns: minmax(0, 1fr); gap: 0.55rem }

h1 { margin: 0; font-size: 1.6rem; line-height: 1.1; color: var(--gold) }

.tools { display: flex; flex-wrap: wrap; margin: 0.2rem -0.5rem }
dialog { border: 1px solid var(--rule); background: var(--panel); color: var(--ink) }
dialog h2 { font: bold 1.6rem var(--font-heading); color: var(--gold) }

.lost-save { margin: 0 0 0.4rem; padding: 0.3rem 0.7rem; border: 1px solid var(--gold); border-radius: 8px; background: var(--panel); color: var(--ink); font-size: 0.88rem }
.turn { display: flex; justify-content: space-between; align-items: baseline; gap: 0.6rem; margin: 0 }
.no-salvage { margin-inline-start: auto; color: var(--drift); font-size: 0.8rem; white-space: nowrap }

@media (min-width: 100rem) and (min-height: 60rem) {
  html { font-size: 112.5% }
}

@media (max-width: 56rem) {
  main { grid-template: "masthead" "chart" "quarterdeck" 1fr / minmax(0, 36rem); padding: 0.5rem }
  .chart { position: static }
  .tools button { padding-inline: 0.45rem }
}

/* A phone hasn't room for the prompt, "No salvage" and the round on one line. */
@media (max-width: 30rem) {
  .turn:has(.no-salvage + .round) { flex-wrap: wrap; row-gap: 0 }
  .turn:has(.no-salvage + .round) .prompt { width: 100% }
}

@media (prefers-reduced-motion: reduce) {
  * { animation-duration: 0s !important; animation-delay: 0s !important; transition: none !important }
}
