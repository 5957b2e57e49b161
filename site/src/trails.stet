// Where each runner has been, for the replay.
import ../../share/game { Game, Step, tunnel_seconds }
import ../../share/square { Square }

// One unit here is one square.
pub view Trails(game: Game) {
  live side = game.course.grid.side

  <svg class="trails" viewBox="-0.5 -0.5 {@side} {@side}" aria-hidden="true">
    for seat in 0..game.runners.size {
      <Trail
        seat={seat}
        seats={game.runners.size}
        steps={game.steps.filter(step => step.seat == seat)}
      />
    }
  </svg>
}

// Each seat's is shifted a little, so that runners who went the same way don't hide each other.
view Trail(seat: Int, seats: Int, steps: List<Step>) {
  live shift = 0.13 * (F64(seat) - F64(seats - 1) / 2.0)

  first = steps.first() else return

  <g class="trail seat-{seat}">
    <g transform="translate({@shift} {@shift})">
      <polyline points="{point(first.from)} {steps.map(step => point(step.to)).join(" ")}"/>
      <rect x={F64(first.from.column) - 0.1} y={F64(first.from.row) - 0.1} width=".2" height=".2"/>
    </g>

    // A mark stays on the line between its two squares, where no checkpoint can cover it.
    for at, step in steps.filter(it => it.seconds == tunnel_seconds) key at {
      (right, down) = if step.from.row == step.to.row { (0.0, @shift) } else { (@shift, 0.0) }
      <circle
        cx={F64(step.from.column + step.to.column) / 2.0}
        cy={F64(step.from.row + step.to.row) / 2.0}
        r=".1"
        transform="translate({right} {down})"
      />
    }
  </g>
}

fn point(square: Square) -> Text { "{square.column},{square.row}" }
