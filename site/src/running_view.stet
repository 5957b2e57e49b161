// A race that's under way.
import widgets/dialog
import widgets/shortcuts { Command }
import ../../share/asks { asks_needed, seats_with_say }
import ../../share/course { checkpoint_count }
import ../../share/game { Game }
import ../../share/square { Direction, Square }
import ../../share/standings { winners }
import ../../src/moves
import ../../src/races { ShownRace }
import ./race_board { RaceBoard }
import ./race_heading { RaceHeading }
import ./race_panels { TunnelList, TurnOrder, Verdict }

// `turn` is the seat that moves next.
pub view RunningView(race: ShownRace, game: Game, turn: Int) {
  live me = game.runners[race.my_seat]
  live is_my_turn = turn == race.my_seat
  live with_say = seats_with_say(game, race.entrants.map(entrant => copy entrant.player))
  live needed = asks_needed(@with_say.size)

  // This never changes. But if it were a constant, the proofs of app.stet's claims would fail,
  // since they can't show that a constant's keys are valid.
  live step_keys = [
    Command { id: Direction.up, label: "Step up", keys: "up" },
    Command { id: Direction.right, label: "Step right", keys: "right" },
    Command { id: Direction.down, label: "Step down", keys: "down" },
    Command { id: Direction.left, label: "Step left", keys: "left" },
  ]
  var listener = shortcuts.Listener()

  action step(to: Square) {
    skip if running

    await Server.moves.step(race.id, to, game.steps.size)
  }

  if @is_my_turn { <title>"Your move: {race.title}"</title> }

  // A screen's outermost element hears keys without taking the focus, which would scroll the page.
  <div
    class="stack race"
    on.keydown={
      direction = @listener.press(event, @step_keys) else return
      if @is_my_turn and @me.square.toward(direction) is some(to) and race.course.grid.has(to) {
        step(to)
      }
    }
  >
    <header class="row">
      <RaceHeading title={race.title} course={race.course}/>
      <div class="row">
        if @with_say.has(race.my_seat) and @with_say.size >= @needed {
          <TakeOutButton race={race} seat={turn} steps_seen={game.steps.size} needed={@needed}/>
        }
        if @me.is_running() { <DropOutButton race_id={race.id}/> }
      </div>
    </header>
    if not winners(game).is_empty() { <Verdict game={game} entrants={race.entrants}/> }
    <div class="arena">
      <div class="stack">
        <p class="banner" class.my-turn={@is_my_turn} role="status">
          if @is_my_turn {
            "Your move at {@me.seconds} s. Head for {goals(game, turn)}."
          } else {
            "Waiting for {race.entrants[turn].name}, at {game.runners[turn].seconds} s."
          }
        </p>
        <RaceBoard
          game={game}
          entrants={race.entrants}
          viewer={race.my_seat}
          can_step={@is_my_turn}
          on.step={step(value)}
        />
        <small class="muted hint">
          "White tunnels are cheap for you, and each shows its last second if there's room. Press an outlined square to step, or use the arrow keys."
        </small>
      </div>
      <aside class="stack">
        // Above the board, this would move the squares under the finger of whoever is choosing one.
        if not race.asks.is_empty() {
          <p class="alert warning asks" role="status">{describe_asks(race, turn, @needed)}</p>
        }
        <TurnOrder game={game} entrants={race.entrants} viewer={race.my_seat}/>
        <TunnelList game={game} entrants={race.entrants} viewer={race.my_seat}/>
      </aside>
    </div>
  </div>
}

// Such as "checkpoint 1 or 3".
fn goals(game: Game, seat: Int) -> Text {
  var due = List<Text>()
  for at in 0..checkpoint_count {
    if game.runners[seat].is_due_at(game.course, at) { due.push("{at + 1}") }
  }

  "checkpoint {due.join(" or ")}"
}

fn describe_asks(race: ShownRace, turn: Int, needed: Int) -> Text {
  names = race.asks.map(seat => copy race.entrants[seat].name).join(" and ")
  verb = if race.asks.size == 1 { "has" } else { "have" }
  "{names} {verb} asked to take {race.entrants[turn].name} out. It takes {needed} people."
}

view DropOutButton(race_id: Text) {
  <button
    on.click={
      if await dialog.confirm(
        "Drop out of this race?",
        detail: "You won't get a place, and can't come back in.",
        accept: "Give up",
        decline: "Keep running",
        is_destructive: true,
      ) {
        await Server.moves.drop_out(race_id)
      }
    }
  >
    "Drop out"
  </button>
}

view TakeOutButton(race: ShownRace, seat: Int, steps_seen: Int, needed: Int) {
  <button
    on.click={
      // The race may go on while the question is open, and the server then has to refuse.
      (asked_seat, asked_steps) = (seat, steps_seen)
      if await dialog.confirm(
        "Ask to take {race.entrants[seat].name} out of the race?",
        detail: "This is for someone who has stopped playing. It takes {needed} people, and everyone sees who has asked.",
        accept: "Ask",
        decline: "Keep waiting",
        is_destructive: true,
      ) {
        await Server.moves.take_out(race.id, asked_seat, asked_steps)
      }
    }
  >
    "Stop waiting"
  </button>
}
