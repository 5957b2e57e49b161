.tunnels { position: absolute; inset: 0; width: 100%; height: 100% }
.tunnels g { color: var(--thin-honey) }
.tunnels g.cheap { color: var(--cream) }
.tunnels rect { fill: #d4820a }
.tunnels line { stroke: currentColor; stroke-linecap: round }
.tunnels circle { fill: currentColor }

/* A checkpoint with a tunnel on it is just an outline and its number. */
.marker.hollow { position: relative; background: none; color: var(--treacle) }

/* The marker's own clip is the outside of this outline, and the hole is a smaller hexagon. */
.marker.hollow::before { content: ""; position: absolute; inset: 0; background: var(--treacle); clip-path: polygon(evenodd, 0 0, 100% 0, 100% 100%, 0 100%, 0 0, 50% 5%, 95% 27.5%, 95% 72.5%, 50% 95%, 5% 72.5%, 5% 27.5%, 50% 5%) }

/* In a replay, trails run behind the number. */
.marker.hollow.over-trails { -webkit-text-stroke: .2em var(--cream); paint-order: stroke }

.deadline { position: absolute; z-index: 1; top: 3%; right: 3%; padding: .15em .35em; border-radius: 1em; background: var(--thin-honey); color: var(--treacle); font-size: max(16cqw, 9px); font-weight: 600; line-height: 1 }
.deadline.cheap { background: #fff; color: var(--cheap-text); box-shadow: 0 0 0 1px color-mix(in srgb, var(--cheap-text) 33.33%, transparent) }
.deadline.on-checkpoint { top: 0; padding-block: .05em }  /* clear of the number */

.goal { position: absolute; inset: -4%; border: max(7cqw, 3px) solid var(--seat); border-radius: 50%; box-shadow: 0 0 0 2px #fff, inset 0 0 0 2px #fff }

.piece { position: relative; z-index: 2; display: grid; border-radius: 50%; font-size: 32cqw }
.piece.crowded { font-size: 25cqw; transform: rotate(var(--angle)) translateX(-22cqw) rotate(calc(-1 * var(--angle))) }
.piece.packed { font-size: 18cqw; transform: rotate(var(--angle)) translateX(-29cqw) rotate(calc(-1 * var(--angle))) }
.piece.next { box-shadow: 0 0 0 .14em var(--treacle) }

/* ## A square that's in reach has a step's cost at its bottom. 100cqw is the square's side. */

/* However small the square is, the cost is this high, so that it can be read. */
.step, .in-reach { --least-cost-height: 9px }

/* Half of a roomy square holds the cost and the lower half of a marker's number, which is about 6px.
   On a smaller one, the marker rises by 40% of what the square lacks. That just clears the cost on
   the smallest, which is 24px, and keeps the number on its square. */
.marker.in-reach { --roomy-square: 31.25px; translate: 0 min(0px, .4 * (100cqw - var(--roomy-square))) }

/* Runners stand in rows, which fill upward from a floor. It leaves the cost about a third of the
   square, or else its least height and half a pixel. Both offsets are from the square's middle. */
.piece.in-reach {
  --size: min(58cqw, 96cqw / var(--across));
  --floor: max(36cqw, var(--least-cost-height) + .5px);
  --right: calc((var(--column) - (var(--across) - 1) / 2) * var(--size));
  --down: calc(50cqw - var(--floor) - (var(--row) + .5) * var(--size));
  font-size: calc(var(--size) / 2);
  transform: translate(var(--right), var(--down));
}

.step { width: 94%; height: 94%; min-height: 0; padding: 0; border: 2px dashed color-mix(in srgb, var(--treacle) 60%, transparent); border-radius: 20%; pointer-events: auto; cursor: pointer }
.step:hover { background: var(--square-hover) }
.step span { position: absolute; bottom: 0; left: 50%; translate: -50%; padding: 0 .4em; border-radius: 1em; background: var(--treacle); color: var(--cream); box-shadow: 0 0 0 1px var(--cream); font-size: clamp(var(--least-cost-height), 22cqw, max(18cqw, 10px)); font-weight: 700; line-height: max(26cqw, var(--least-cost-height)) }
.step.cheap { border: 3px solid var(--cheap) }
.step.cheap span { background: var(--cheap) }

/* A square this small can't hold everything, so a checkpoint's deadline is left to the list. */
@container (width < 36px) {
  .deadline.on-checkpoint { display: none }
  .step { width: 100%; height: 100%; border-width: 1px }
  .step.cheap { border-width: 2px }
}

@media (prefers-reduced-motion: no-preference) {
  .tunnels circle, .tunnels line { transition: r .9s ease-out, stroke-width .9s ease-out }
}
