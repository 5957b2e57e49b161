// The verdict above the board, and the lists beside it.
import icons { Icon }
import ../../share/course { checkpoint_count }
import ../../share/game { Game, Runner, Status, tunnel_life }
import ../../share/standings { finishing_order, place, turn_order, winners }
import ../../share/tunnels { open_tunnels }
import ../../src/races { Entrant }
import ./token { Token }

pub table status_label(status: Status) -> Str {
  :running     => "Running"
  :finished    => "Finished"
  :dropped_out => "Dropped out"
  :taken_out   => "Taken out"
  :out_of_time => "Stuck when the honey set"
}

pub view Verdict(game: Game, entrants: List<Entrant>) {
  <p class="verdict" role="status"><Icon name={icons.trophy}/>{verdict(game, entrants)}</p>
}

fn verdict(game: Game, entrants: [Entrant]) -> Text {
  seats = winners(game)
  first = seats.first() else return "Nobody finished. The honey wins."
  names = seats.map(seat => copy entrants[seat].name).join(" and ")
  verb = if seats.size == 1 { "wins" } else { "share the win" }
  "{names} {verb} in {game.runners[first].seconds} s"
}

pub view TurnOrder(game: Game, entrants: List<Entrant>, viewer: Int) {
  <section class="card stack">
    <h2>"Turn order"</h2>
    <ol class="list turn-order">
      for seat in turn_order(game) + finishing_order(game) key seat {
        runner = game.runners[seat]
        <li>
          <Token entrant={entrants[seat]} seat={seat}/>
          <div>
            <span class="runner-name">
              {entrants[seat].name} if seat == viewer { " (you)" }
            </span>
            if runner.route is some(route) { <small class="route">{route.label()}</small> }
            <small>{latest_news(game, seat)}</small>
          </div>
          <span class="so-far">
            <Progress runner={runner}/>
            <strong class="clock">"{runner.seconds} s"</strong>
          </span>
        </li>
      }
    </ol>
  </section>
}

fn latest_news(game: Game, seat: Int) -> Text {
  runner = game.runners[seat]
  if place(game.runners, runner) is some(rank) { return "Finished in {rank}{suffix(rank)} place" }
  if not runner.is_running() { return status_label(runner.status) }
  step = game.steps.last_where(it => it.seat == seat) else return "At the start"
  "{step.from.label()} to {step.to.label()} in {step.seconds} s"
}

table suffix(rank: Int) -> Str {
  1    => "st"
  2    => "nd"
  3    => "rd"
  else => "th"
}

view Progress(runner: Runner) {
  <span
    class="checkpoints"
    role="img"
    aria-label="{runner.reached.count(it => it)} of {checkpoint_count} checkpoints"
  >
    for at in runner.sequence().checkpoints() key at {
      <span class.reached={runner.reached[at]}>"{at + 1}"</span>
    }
  </span>
}

pub view TunnelList(game: Game, entrants: List<Entrant>, viewer: Int) {
  live tunnels = open_tunnels(game, viewer)

  <section class="card stack">
    <h2>"Open tunnels"</h2>
    if @tunnels.is_empty() {
      <p class="muted">
        "None are open. Each square that a runner leaves stays open for {tunnel_life} game seconds."
      </p>
    } else {
      <ul class="list tunnel-list">
        for tunnel in @tunnels {
          owner = if tunnel.left_by == viewer {
            "Yours"
          } else {
            "{entrants[tunnel.left_by].name}'s"
          }
          <li>
            <strong>{tunnel.square.label()}</strong>
            <div>"{owner}, through {tunnel.open_through} s"</div>
            <span class="badge" class.success={tunnel.is_cheap}>
              if tunnel.is_cheap { "Cheap for you" } else { "Not for you" }
            </span>
          </li>
        }
      </ul>
    }
  </section>
}
