// A race that's over: who won, a replay, and a way to race again.
import fields
import icons { Icon }
import router
import extra/data_table { column }
import ../../share/game { Game, replay, tunnel_seconds }
import ../../share/standings { finishing_order, place }
import ../../src/races { Entrant, ShownRace }
import ../../src/rematches
import ./race_board { RaceBoard }
import ./race_panels { TurnOrder, Verdict, status_label }
import ./wording { describe_course }

pub view ResultsView(race: ShownRace, game: Game) {
  <header>
    <hgroup><h1>{race.title}</h1><p>{describe_course(race.course)}</p></hgroup>
    <RaceAgain race={race}/>
  </header>
  <Verdict game={game} entrants={race.entrants}/>
  <ResultsTable game={game} entrants={race.entrants}/>
  <Replay race={race}/>
}

view RaceAgain(race: ShownRace) {
  <div class="row race-again">
    // This is there even while it's empty, so that a screen reader hears it change.
    <span role="status">
      if race.rematch_maker is some(seat) { "{race.entrants[seat].name} wants to race again" }
    </span>
    <button
      class="primary"
      on.click={
        id = await Server.rematches.race_again(race.id)
        router.push("/races/{id}")
      }
    >
      <Icon name={icons.rotate_ccw}/>"Race again"
    </button>
  </div>
}

data Outcome { seat: Int, place: Int?, runner: Text, time: Text, steps: Int, tunnels: Int }

Outcome is fields.Fields

fn outcome_of(game: Game, seat: Int, name: Str) -> Outcome {
  runner = game.runners[seat]
  steps = game.steps.filter(step => step.seat == seat)
  Outcome {
    seat,
    place: place(game.runners, runner),
    runner: name,
    time: if runner.status is :finished {
      "{runner.seconds} s"
    } else {
      Text(status_label(runner.status))
    },
    steps: steps.size,
    tunnels: steps.count(step => step.seconds == tunnel_seconds),
  }
}

view ResultsTable(game: Game, entrants: List<Entrant>) {
  live outcomes = finishing_order(game).map(seat => outcome_of(game, seat, entrants[seat].name))
  live columns = [
    column("runner", "Runner"),
    column("place", "Place"),
    column("time", "Time", sortable: false),
    column("steps", "Steps", numeric: true),
    column("tunnels", "Tunnels", numeric: true),
  ]
  live table = data_table.table(@outcomes, outcome => "{outcome.seat}", @columns)

  <data_table.Table table={@table} label="Results" cards={false} class="results">
    view cell(outcome, field) {
      match field {
        "runner" => {
          {outcome.runner}
          if game.runners[outcome.seat].route is some(route) {
            <small class="route muted">{route.label()}</small>
          }
        }
        "place" if outcome.place is none => "–"
        else => "{@table.cell_text(outcome, field)}"
      }
    }
  </data_table.Table>
}

view Replay(race: ShownRace) {
  var shown: Int = race.moves.size
  live game = replay(race.course, race.entrants.size, race.routes, race.moves[..@shown])
    else panic("the server only saves fair moves")

  <div class="arena">
    <div class="stack">
      <label>
        "Replay, move by move"
        <input type="range" min="0" max={race.moves.size} value={edit @shown}/>
      </label>
      <RaceBoard game={@game} entrants={race.entrants} viewer={race.my_seat} has_trails/>
      <small class="muted hint">
        "Each trail begins at a square dot. A white dot marks a cheap step."
      </small>
    </div>
    <aside><TurnOrder game={@game} entrants={race.entrants} viewer={race.my_seat}/></aside>
  </div>
}
