.picker { justify-content: center }
.picker button { min-width: 2.75rem }
.square { width: 100%; height: 100%; min-height: 0; border-radius: 18%; pointer-events: auto; cursor: pointer }
.square:hover { background: var(--square-hover) }
.square.held { box-shadow: inset 0 0 0 3px var(--cream) }
