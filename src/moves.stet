// What runners do once a race has started.
import calls
import server/backend { User }
import ../share/game { Move, Refusal }
import ../share/square { Square }
import ./access
import ./race { Race }
import ./state { State }

// `steps_seen` is how many steps the race had on the runner's screen. Any step since then may have
// changed what this one costs.
export mutation step(user: User, edit db: State, id: Text, to: Square, steps_seen: Int) {
  (race, seat) = access.as_runner(db, user, id)
  check_up_to_date(race, steps_seen)
  save_move(edit db, id, race, Move { seat, action: :step(to) })
}

export mutation drop_out(user: User, edit db: State, id: Text) {
  (race, seat) = access.as_runner(db, user, id)
  save_move(edit db, id, race, Move { seat, action: :drop_out })
}

// For a runner who has stopped playing, and is holding everyone up.
export mutation take_out(user: User, edit db: State, id: Text, seat: Int, steps_seen: Int) {
  race = access.as_host(db, user, id)
  check_up_to_date(race, steps_seen)
  save_move(edit db, id, race, Move { seat, action: :take_out })
}

fn check_up_to_date(race: Race, steps_seen: Int) {
  if race.moves.count(move => move.action is :step(_)) != steps_seen {
    fail calls.invalid("The race has moved on since you saw it. Have another look.")
  }
}

fn save_move(edit db: State, id: Str, take race: Race, move: Move) {
  if not race.is_started { fail calls.invalid("The race hasn't started yet.") }
  var game = race.game()
  game.play(move) catch refusal { fail calls.invalid(explain(refusal)) }
  race.moves.push(move)
  race.move_bees()
  db.races.put(id, race)
}

table explain(refusal: Refusal) -> Str {
  :not_running  => "That runner's race is already over."
  :out_of_turn  => "It's another runner's turn."
  :out_of_reach => "A step goes one square up, down, left or right, and stays on the grid."
}
