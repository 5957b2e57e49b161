.trails { position: absolute; inset: 0; width: 100%; height: 100% }
.trail polyline { fill: none; stroke: var(--seat); stroke-width: .08; stroke-linecap: round; stroke-linejoin: round }
.trail rect { fill: var(--seat) }
.trail circle { fill: #fff; stroke: var(--seat); stroke-width: .05 }
