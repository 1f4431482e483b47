header, ul { display: flex; flex-wrap: wrap; gap: 0.25rem 1rem; align-items: baseline; justify-content: space-between }
h3, ul { margin: 0; padding: 0 }
li { list-style: none; font-size: 0.875rem }
li::before { content: "● "; color: var(--direction) }
li.hollow::before { content: "○ " }

/* Forced colors leave the chart's alone, so the key has to keep them too. */
li:not(.hollow)::before { forced-color-adjust: none }

svg { display: block; width: calc(100% - 2.5rem); height: 14rem; margin: 1.25rem 0 1.5rem 2.5rem; overflow: visible }
text { font-size: 0.78rem; fill: var(--muted-foreground) }
.speed { text-anchor: end }
.tablet { text-anchor: middle }
.rule { stroke: #8a6d4533 }
.series line { stroke: var(--direction); stroke-width: 2.5; pointer-events: none }
.series.inverted line { stroke-dasharray: 6 4 }
.series circle { fill: var(--direction); stroke: transparent; stroke-width: 14 }
.series .hollow { fill: var(--panel); stroke: var(--direction); stroke-width: 2 }
