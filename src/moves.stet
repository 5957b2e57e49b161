// What runners do once a race has started.
import calls
import server/backend { User }
import ../share/asks { seats_with_say }
import ../share/game { Action, Game, Move, Refusal, may_play }
import ../share/square { Square }
import ../share/standings { final_scores }
import ./access
import ./race { Race }
import ./state { State }

// `steps_seen` is how many steps the race had on the runner's screen. Any step since then may have
// changed what this one costs.
export mutation step(user: User, edit db: State, id: Text, to: Square, steps_seen: Int) {
  spec mine = own_seat(old db, user, id)
  claim succeeds
    == (is_fair(old db, id, mine, :step(to)) and has_step_count(old db, id, steps_seen))
  claim if succeeds {
    is_saved(old db, db, id, Move { seat: mine, action: :step(to) })
  }

  (race, seat) = access.as_runner(db, user, id)
  check_up_to_date(race, steps_seen)
  save_move(edit db, id, race, Move { seat, action: :step(to) })
}

export mutation drop_out(user: User, edit db: State, id: Text) {
  spec mine = own_seat(old db, user, id)
  claim succeeds == is_fair(old db, id, mine, :drop_out)
  claim if succeeds {
    is_saved(old db, db, id, Move { seat: mine, action: :drop_out })
  }

  (race, seat) = access.as_runner(db, user, id)
  save_move(edit db, id, race, Move { seat, action: :drop_out })
}

// Asks for a runner who has stopped playing to be taken out. They are, once enough have asked.
export mutation take_out(user: User, edit db: State, id: Text, seat: Int, steps_seen: Int) {
  spec mine = own_seat(old db, user, id)
  claim succeeds
    == (is_fair(old db, id, seat, :take_out)
      and may_ask(old db, id, mine)
      and has_step_count(old db, id, steps_seen))
  claim if succeeds {
    if is_deciding_ask(old db, id, mine) {
      is_saved(old db, db, id, Move { seat, action: :take_out })
    } else {
      is_ask_saved(old db, db, id, mine)
    }
  }

  (race, my_seat) = access.as_runner(db, user, id)
  check_up_to_date(race, steps_seen)
  game = started_game(race)
  if game.turn() != seat { fail calls.invalid(explain(:out_of_turn)) }
  access.check_may_ask(game, race, my_seat)
  if race.is_agreed(game, my_seat) {
    return save_move(edit db, id, race, Move { seat, action: :take_out })
  }

  if not race.asks.has(my_seat) {
    db.races.put(id, Race { ..race, asks: race.asks + [my_seat] })
  }
}

fn check_up_to_date(race: Race, steps_seen: Int) {
  if race.moves.count(move => move.action is :step(_)) != steps_seen {
    fail calls.invalid("The race has moved on since you saw it. Have another look.")
  }
}

fn started_game(race: Race) -> Game {
  if not race.is_started { fail calls.invalid("The race hasn't started yet.") }
  race.game()
}

fn save_move(edit db: State, id: Str, take race: Race, move: Move) {
  claim succeeds
    == ((old race).is_started and any at: Game { (old race).is_at(at) and may_play(at, move) })
  claim if succeeds {
    db.races.differs_only_at((old db).races, id)
      and db.races.row(id) is some(saved)
      and gains_move(old race, saved, move)
  }

  var game = started_game(race)
  game.play(move) catch refusal { fail calls.invalid(explain(refusal)) }
  race.moves.push(move)
  race.asks.clear()
  race.move_bees()
  db.races.put(id, race.with_scores())
}

table explain(refusal: Refusal) -> Str {
  :not_running  => "That runner's race is already over."
  :out_of_turn  => "It's another runner's turn."
  :out_of_reach => "A step goes one square up, down, left or right, and stays on the grid."
}

// This is -1, which is no seat, for a stranger.
spec fn own_seat(db: State, user: User, id: Str) -> Int {
  race = db.races.row(id) else return -1
  race.players.find(:person(user.id)) else -1
}

spec fn is_fair(db: State, id: Str, seat: Int, action: Action) -> Bool {
  race = db.races.row(id) else return false
  race.is_started and any game: Game { race.is_at(game) and may_play(game, Move { seat, action }) }
}

spec fn has_step_count(db: State, id: Str, count: Int) -> Bool {
  db.races.row(id) is some(race) and race.moves.count(move => move.action is :step(_)) == count
}

spec fn may_ask(db: State, id: Str, seat: Int) -> Bool {
  race = db.races.row(id) else return false
  any game: Game {
    with_say = seats_with_say(game, race.players)
    race.is_at(game) and with_say.has(seat) and with_say.size >= 2
  }
}

// With this seat's ask, "more than half of them have asked, and at least two".
spec fn is_deciding_ask(db: State, id: Str, seat: Int) -> Bool {
  race = db.races.row(id) else return false
  any game: Game {
    with_say = seats_with_say(game, race.players)
    asked = with_say.count(other => other == seat or race.asks.has(other))
    race.is_at(game) and 2 * asked > with_say.size and asked >= 2
  }
}

// The race has this seat's ask, once, and nothing else changes.
spec fn is_ask_saved(before: State, after: State, id: Str, seat: Int) -> Bool {
  was = before.races.row(id) else return false
  now = after.races.row(id) else return false
  after.races.differs_only_at(before.races, id)
    and identical(now, Race { ..was, asks: now.asks })
    and now.asks == if was.asks.has(seat) { was.asks } else { was.asks + [seat] }
}

// No other race changes.
spec fn is_saved(before: State, after: State, id: Str, move: Move) -> Bool {
  was = before.races.row(id) else return false
  now = after.races.row(id) else return false
  after.races.differs_only_at(before.races, id) and gains_move(was, now, move)
}

// The race gains this move, once, and then just the bees' steps. Its asks are cleared, and its
// scores are brought up to date.
spec fn gains_move(was: Race, now: Race, move: Move) -> Bool {
  (was.moves + [move]).is_prefix_of(now.moves)
    and now.has_only_bee_steps_after(was.moves.size + 1)
    and now.awaits_no_bee()
    and identical(now, Race { ..was, moves: now.moves, asks: [], scores: now.scores })
    and any game: Game { now.is_at(game) and now.scores == final_scores(game) }
}
