// What runners do once a race has started.
import calls
import server/backend { User }
import ../share/game { Action, Game, Move, Refusal, may_play }
import ../share/square { Square }
import ./access
import ./race { Race }
import ./state { State }

// `steps_seen` is how many steps the race had on the runner's screen. Any step since then may have
// changed what this one costs.
export mutation step(user: User, edit db: State, id: Text, to: Square, steps_seen: Int) {
  spec mine = own_seat(old db, user, id)
  claim succeeds
    == (is_fair(old db, id, mine, :step(to)) and has_step_count(old db, id, steps_seen))
  claim if succeeds {
    is_saved(old db, db, id, Move { seat: mine, action: :step(to) })
  }

  (race, seat) = access.as_runner(db, user, id)
  check_up_to_date(race, steps_seen)
  save_move(edit db, id, race, Move { seat, action: :step(to) })
}

export mutation drop_out(user: User, edit db: State, id: Text) {
  spec mine = own_seat(old db, user, id)
  claim succeeds == is_fair(old db, id, mine, :drop_out)
  claim if succeeds {
    is_saved(old db, db, id, Move { seat: mine, action: :drop_out })
  }

  (race, seat) = access.as_runner(db, user, id)
  save_move(edit db, id, race, Move { seat, action: :drop_out })
}

// For a runner who has stopped playing, and is holding everyone up.
export mutation take_out(user: User, edit db: State, id: Text, seat: Int, steps_seen: Int) {
  claim succeeds
    == ((old db).races.row(id) is some(hosted)
      and hosted.host_id == user.id
      and is_fair(old db, id, seat, :take_out)
      and has_step_count(old db, id, steps_seen))
  claim if succeeds { is_saved(old db, db, id, Move { seat, action: :take_out }) }

  race = access.as_host(db, user, id)
  check_up_to_date(race, steps_seen)
  save_move(edit db, id, race, Move { seat, action: :take_out })
}

fn check_up_to_date(race: Race, steps_seen: Int) {
  if race.moves.count(move => move.action is :step(_)) != steps_seen {
    fail calls.invalid("The race has moved on since you saw it. Have another look.")
  }
}

fn save_move(edit db: State, id: Str, take race: Race, move: Move) {
  if not race.is_started { fail calls.invalid("The race hasn't started yet.") }
  var game = race.game()
  game.play(move) catch refusal { fail calls.invalid(explain(refusal)) }
  race.moves.push(move)
  race.asks.clear()
  race.move_bees()
  db.races.put(id, race)
}

table explain(refusal: Refusal) -> Str {
  :not_running  => "That runner's race is already over."
  :out_of_turn  => "It's another runner's turn."
  :out_of_reach => "A step goes one square up, down, left or right, and stays on the grid."
}

// This is -1, which is no seat, for a stranger.
spec fn own_seat(db: State, user: User, id: Str) -> Int {
  race = db.races.row(id) else return -1
  race.players.find(:person(user.id)) else -1
}

spec fn is_fair(db: State, id: Str, seat: Int, action: Action) -> Bool {
  race = db.races.row(id) else return false
  race.is_started and any game: Game { race.is_at(game) and may_play(game, Move { seat, action }) }
}

spec fn has_step_count(db: State, id: Str, count: Int) -> Bool {
  db.races.row(id) is some(race) and race.moves.count(move => move.action is :step(_)) == count
}

// The race gains this move, once, and then just the bees' steps. No other race changes.
spec fn is_saved(before: State, after: State, id: Str, move: Move) -> Bool {
  was = before.races.row(id) else return false
  now = after.races.row(id) else return false
  after.races.differs_only_at(before.races, id)
    and (was.moves + [move]).is_prefix_of(now.moves)
    and now.has_only_bee_steps_after(was.moves.size + 1)
    and now.awaits_no_bee()
}
