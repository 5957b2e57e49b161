// The board during a race, with its tunnels and runners.
import ../../share/course { Course }
import ../../share/game { Game, tunnel_seconds }
import ../../share/square { Square }
import ../../share/tunnels { Tunnel, open_tunnels }
import ../../src/races { Entrant }
import ./board { Board, Spot }
import ./token { Token }
import ./trails { Trails }

pub view RaceBoard(
  game: Game,
  entrants: List<Entrant>,
  viewer: Int,
  has_trails: Bool = false,
  children: view() = view() {},
) {
  live tunnels = open_tunnels(game, viewer)

  <Board
    course={game.course}
    see_through={@tunnels.map(tunnel => tunnel.square)}
    in_reach={game.course.grid.neighbors(game.runners[viewer].square)}
  >
    view under() {
      <TunnelDrawing course={game.course} tunnels={@tunnels}/>
      if has_trails { <Trails game={game}/> }
      <NextCheckpoint game={game} seat={viewer}/>
    }
    for tunnel in @tunnels {
      <Spot grid={game.course.grid} square={tunnel.square}>
        <span
          class="deadline"
          class.cheap={tunnel.is_cheap}
          class.on-checkpoint={game.course.checkpoints.has(tunnel.square)}
          aria-hidden="true"
        >
          "{tunnel.open_through}"
        </span>
      </Spot>
    }
    for seat, runner in game.runners key seat {
      if runner.is_running() {
        <Spot grid={game.course.grid} square={runner.square}>
          <Piece game={game} seat={seat} entrant={entrants[seat]}/>
        </Spot>
      }
    }
    children()
  </Board>
}

// With own routes, a checkpoint's number doesn't say when it's due.
view NextCheckpoint(game: Game, seat: Int) {
  runner = game.runners[seat]

  if runner.is_running() and runner.route is not none and runner.next_checkpoint() is some(at) {
    square = game.course.checkpoints[at]
    <Spot grid={game.course.grid} square={square}>
      <span
        class="goal seat-{seat}"
        role="img"
        aria-label="Your next checkpoint is {at + 1}, on {square.label()}"
      ></span>
    </Spot>
  }
}

// A tunnel narrows as it oozes shut. One unit here is one square.
view TunnelDrawing(course: Course, tunnels: List<Tunnel>) {
  <svg class="tunnels" viewBox="-0.5 -0.5 {course.grid.side} {course.grid.side}" aria-hidden="true">
    // Darker honey sets off a tunnel on a checkpoint, where there may be no deadline to mark it.
    for tunnel in tunnels if course.checkpoints.has(tunnel.square) {
      (left, top) = (F64(tunnel.square.column) - 0.5, F64(tunnel.square.row) - 0.5)
      <rect x={left} y={top} width="1" height="1" rx=".2"/>
    }
    for tunnel in tunnels.sorted_by(it => it.is_cheap) {
      radius = 0.24 + 0.025 * F64(tunnel.seconds_left)
      (x, y) = (tunnel.square.column, tunnel.square.row)
      <g class.cheap={tunnel.is_cheap}>
        <line
          x1={x}
          y1={y}
          x2={F64(x + tunnel.toward.column) / 2.0}
          y2={F64(y + tunnel.toward.row) / 2.0}
          stroke-width={radius}
        />
        <circle cx={x} cy={y} r={radius}/>
      </g>
    }
  </svg>
}

// Runners who share a square stand in a ring, or in rows if it has to show what a step there costs.
view Piece(game: Game, seat: Int, entrant: Entrant) {
  live square = game.runners[seat].square
  live crowd = game.runners.count(it => it.is_running() and it.square == @square)
  live position = game.runners[..seat].count(it => it.is_running() and it.square == @square)
  live is_in_reach = game.turn() is some(next) and game.runners[next].square.distance(@square) == 1

  <span
    class="piece"
    class.crowded={@crowd > 1}
    class.packed={@crowd > 3}
    class.in-reach={@is_in_reach}
    class.next={game.turn() == seat}
    style.--angle="{360 * @position / max(@crowd, 1)}deg"
    style.--across={min(@crowd, 3)}
    style.--column={@position % 3}
    style.--row={@position / 3}
    role="img"
    aria-label="{entrant.name} on {@square.label()}"
  >
    <Token entrant={entrant} seat={seat}/>
  </span>
}

// A button on each square that the runner can step to, with what it would cost.
pub view StepButtons(game: Game, seat: Int, on.step: Square) {
  for square in game.course.grid.neighbors(game.runners[seat].square) key square {
    seconds = game.cost(seat, square)
    <Spot grid={game.course.grid} square={square}>
      <button
        class="plain step"
        class.cheap={seconds == tunnel_seconds}
        aria-label="Step to {square.label()}, {seconds} s"
        on.click={on.step(square)}
      >
        <span>"+{seconds}"</span>
      </button>
    </Spot>
  }
}
