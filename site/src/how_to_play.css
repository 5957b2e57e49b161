.how-to-play { gap: .9rem }
.how-to-play ol { display: grid; gap: .4rem; margin: 0; padding-inline-start: 1.25rem }
.how-to-play li { margin: 0 }
.how-to-play-dialog { width: 26rem }
.how-to-play-dialog > button { width: 100%; margin-top: 1rem }

.tunnel-picture { width: 100%; max-width: 24rem; border-radius: var(--radius); background: var(--honey-sheen); direction: ltr }
.tunnel-picture .grid { stroke: var(--grid-line); stroke-width: .02 }
.tunnel-picture .tunnel { fill: var(--cream); stroke: var(--cream); stroke-width: 0 }
.tunnel-picture .tunnel path { stroke-width: .36 }
.tunnel-picture .runner { fill: var(--seat); stroke: #fff; stroke-width: .05 }
.tunnel-picture text { fill: var(--treacle); font-size: .24px; font-weight: 700; text-anchor: middle; translate: 0 .08px; text-rendering: geometricPrecision }
.tunnel-picture .who { fill: #fff; font-size: .22px }
.tunnel-picture .cheap { fill: var(--cheap-text) }
.tunnel-picture .what { font-weight: 500 }
