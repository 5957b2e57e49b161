.tunnels { position: absolute; inset: 0; width: 100%; height: 100% }
.tunnels g { color: #fbd985 }
.tunnels g.cheap { color: var(--cream) }
.tunnels rect { fill: #d4820a }
.tunnels line { stroke: currentColor; stroke-linecap: round }
.tunnels circle { fill: currentColor }

.deadline { position: absolute; z-index: 1; top: 3%; right: 3%; padding: .15em .35em; border-radius: 1em; background: #fbd985; color: var(--treacle); font-size: max(16cqw, 9px); font-weight: 600; line-height: 1 }
.deadline.cheap { background: #fff; color: #0b6646; box-shadow: 0 0 0 1px #0b664655 }
.deadline.on-checkpoint { top: 0; padding-block: .05em }  /* clear of the number */

.goal { position: absolute; inset: -4%; border: max(7cqw, 3px) solid var(--seat); border-radius: 50%; box-shadow: 0 0 0 2px #fff, inset 0 0 0 2px #fff }

.piece { position: relative; z-index: 2; display: grid; border-radius: 50%; font-size: 32cqw }
.piece.crowded { font-size: 25cqw; transform: rotate(var(--angle)) translateX(-22cqw) rotate(calc(-1 * var(--angle))) }
.piece.packed { font-size: 18cqw; transform: rotate(var(--angle)) translateX(-29cqw) rotate(calc(-1 * var(--angle))) }
.piece.next { box-shadow: 0 0 0 .14em var(--treacle) }

/* The bottom third of a square that you can step to is for its cost. Rows fill upward from there. */
:global(.honey):has(.step) .piece.in-reach { --size: min(58cqw, 96cqw / var(--across)); font-size: calc(var(--size) / 2); transform: translate(calc((var(--column) - (var(--across) - 1) / 2) * var(--size)), calc(min(14cqw, 50cqw - 9.5px) - (var(--row) + .5) * var(--size))) }

.step { width: 94%; height: 94%; min-height: 0; padding: 0; border: 2px dashed #42230a99; border-radius: 20%; pointer-events: auto; cursor: pointer }
.step:hover { background: #fff5 }
.step span { position: absolute; bottom: 0; left: 50%; translate: -50%; padding: 0 .4em; border-radius: 1em; background: var(--treacle); color: var(--cream); box-shadow: 0 0 0 1px var(--cream); font-size: clamp(9px, 22cqw, max(18cqw, 10px)); font-weight: 700; line-height: max(26cqw, 9px) }
.step.cheap { border: 3px solid #0b7a55 }
.step.cheap span { background: #0b7a55 }

/* A square this small can't hold everything, so a checkpoint's deadline is left to the list. */
@container (width < 36px) {
  .deadline.on-checkpoint { display: none }
  .step { width: 100%; height: 100%; border-width: 1px }
  .step.cheap { border-width: 2px }
}

@media (prefers-reduced-motion: no-preference) {
  .tunnels circle, .tunnels line { transition: r .9s ease-out, stroke-width .9s ease-out }
}
