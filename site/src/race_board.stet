// The board during a race, with its tunnels, its runners and the steps that you can make.
import ../../share/course { Grid }
import ../../share/game { Game, tunnel_seconds }
import ../../share/square { Square }
import ../../share/tunnels { Tunnel, open_tunnels }
import ../../src/races { Entrant }
import ./board { Board, MarkerTile, Spot }
import ./token { Token }
import ./trails { Trails }

// `can_step` offers the viewer a step, so it's only for their turn.
pub view RaceBoard(
  game: Game,
  entrants: List<Entrant>,
  viewer: Int,
  can_step: Bool = false,
  has_trails: Bool = false,
  on.step: Square,
) {
  live grid = game.course.grid
  live tunnels = open_tunnels(game, viewer)

  // Each of these squares shows a step's cost, and any marker or runner on it makes room for that.
  live in_reach: List<Square> = if can_step {
    @grid.neighbors(game.runners[viewer].square)
  } else {
    []
  }

  // Each of these is hollow and on darker honey, and has its deadline clear of its number.
  live tunneled_checkpoints =
    game.course.checkpoints.filter(square => @tunnels.any(tunnel => tunnel.square == square))

  <Board course={game.course}>
    view under() {
      <TunnelDrawing grid={@grid} tunnels={@tunnels} darkened={@tunneled_checkpoints}/>
      if has_trails { <Trails game={game}/> }
      <NextCheckpoint game={game} seat={viewer}/>
    }
    view tile(marker, square) {
      <MarkerTile
        marker={marker}
        square={square}
        class.hollow={@tunneled_checkpoints.has(square)}
        class.in-reach={@in_reach.has(square)}
        class.over-trails={has_trails}
      />
    }
    for tunnel in @tunnels {
      <Spot grid={@grid} square={tunnel.square}>
        <span
          class="deadline"
          class.cheap={tunnel.is_cheap}
          class.on-checkpoint={@tunneled_checkpoints.has(tunnel.square)}
          aria-hidden="true"
        >
          "{tunnel.open_through}"
        </span>
      </Spot>
    }
    for seat, runner in game.runners key seat {
      if runner.is_running() {
        <Spot grid={@grid} square={runner.square}>
          <Piece
            game={game}
            seat={seat}
            entrant={entrants[seat]}
            is_in_reach={@in_reach.has(runner.square)}
          />
        </Spot>
      }
    }
    for square in @in_reach key square {
      <Spot grid={@grid} square={square}>
        <StepButton to={square} seconds={game.cost(viewer, square)} on.step={on.step(square)}/>
      </Spot>
    }
  </Board>
}

// With own routes, a checkpoint's number doesn't say when it's due.
view NextCheckpoint(game: Game, seat: Int) {
  runner = game.runners[seat]

  if runner.is_running() and runner.route is not none and runner.next_checkpoint() is some(at) {
    square = game.course.checkpoints[at]
    <Spot grid={game.course.grid} square={square}>
      <span
        class="goal seat-{seat}"
        role="img"
        aria-label="Your next checkpoint is {at + 1}, on {square.label()}"
      ></span>
    </Spot>
  }
}

// A tunnel narrows as it oozes shut. One unit here is one square.
view TunnelDrawing(grid: Grid, tunnels: List<Tunnel>, darkened: List<Square>) {
  <svg class="tunnels" viewBox="-0.5 -0.5 {grid.side} {grid.side}" aria-hidden="true">
    // Darker honey sets off a tunnel on a checkpoint, where there may be no deadline to mark it.
    for square in darkened key square {
      (left, top) = (F64(square.column) - 0.5, F64(square.row) - 0.5)
      <rect x={left} y={top} width="1" height="1" rx=".2"/>
    }
    for tunnel in tunnels.sorted_by(it => it.is_cheap) {
      radius = 0.24 + 0.025 * F64(tunnel.seconds_left)
      (x, y) = (tunnel.square.column, tunnel.square.row)
      <g class.cheap={tunnel.is_cheap}>
        <line
          x1={x}
          y1={y}
          x2={F64(x + tunnel.toward.column) / 2.0}
          y2={F64(y + tunnel.toward.row) / 2.0}
          stroke-width={radius}
        />
        <circle cx={x} cy={y} r={radius}/>
      </g>
    }
  </svg>
}

// Runners who share a square stand in a ring, or in rows if it has to show what a step there costs.
view Piece(game: Game, seat: Int, entrant: Entrant, is_in_reach: Bool) {
  live square = game.runners[seat].square
  live crowd = game.runners.count(it => it.is_running() and it.square == @square)
  live position = game.runners[..seat].count(it => it.is_running() and it.square == @square)

  <span
    class="piece"
    class.crowded={@crowd > 1}
    class.packed={@crowd > 3}
    class.in-reach={is_in_reach}
    class.next={game.turn() == seat}
    style.--angle="{360 * @position / max(@crowd, 1)}deg"
    style.--across={min(@crowd, 3)}
    style.--column={@position % 3}
    style.--row={@position / 3}
    role="img"
    aria-label="{entrant.name} on {@square.label()}"
  >
    <Token entrant={entrant} seat={seat}/>
  </span>
}

view StepButton(to: Square, seconds: Int, on.step) {
  <button
    class="plain step"
    class.cheap={seconds == tunnel_seconds}
    aria-label="Step to {to.label()}, {seconds} s"
    on.click={on.step()}
  >
    <span>"+{seconds}"</span>
  </button>
}
