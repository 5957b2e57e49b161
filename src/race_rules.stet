// How a saved race may change. A race is none before it's added, and after it's removed. These have
// the names, the groups and the order that they have in state.stet, which asks them.
import ../share/game { Game, Move, replay }
import ../share/asks { seats_with_say }
import ../share/seats { Player }
import ../share/standings { Score, final_scores }
import ./race { Race }
import ./state { State }

// ## The invariants

pub fn moves_are_fair(new_race: Race?) -> Bool {
  after = new_race else return true
  replayed(after) is not none
}

// This release gives each runner the time and the place that were saved for them.
pub fn scores_are_true(old_race: Race?, new_race: Race?) -> Bool {
  after = new_race else return true
  if after.scores.is_empty() or is_same_run(old_race, after) { return true }
  scores_today(after) is some(scores) and after.scores.all(score => scores.has(score))
}

// ## The lobby

pub fn seats_are_chosen(user_id: Str, old_race: Race?, new_race: Race?) -> Bool {
  after = new_race else return true
  after.players.all(player => {
    player is :bee(_)
      or player == :person(user_id)
      or (old_race is some(before) and before.players.has(player))
  })
}

// Anyone else may only take or give up their own seat, and make their own pick.
pub fn only_host_arranges(user_id: Str, old_race: Race?, new_race: Race?) -> Bool {
  before = old_race else return true
  if before.host_id == user_id { return true }
  after = new_race else return false

  // A new field won't compile until it's listed here.
  Race {
    title,
    host_id,
    created,
    course,
    removed_ids,
    is_started,
    routes,
    rematch_of,
    players: _,
    picks: _,
    moves: _,
    asks: _,
    scores: _,
  } = after

  title == before.title
    and host_id == before.host_id
    and created == before.created
    and course == before.course
    and removed_ids == before.removed_ids
    and is_started == before.is_started
    and routes == before.routes
    and rematch_of == before.rematch_of
    and others(after, user_id) == others(before, user_id)
}

fn others(race: Race, user_id: Str) -> List<Player> {
  race.players.filter(player => player != :person(user_id))
}

// Whoever loses their seat by someone else's change is listed as removed. They stay on that list,
// and don't get a seat again.
pub fn removed_stay_out(user_id: Str, old_race: Race?, new_race: Race?) -> Bool {
  before = old_race else return true
  after = new_race else return true
  are_listed = before.players.all(player => match player {
    :person(id) => id == user_id or after.players.has(player) or after.removed_ids.has(id)
    :bee(_) => true
  })

  are_listed and before.removed_ids.all(id => {
    after.removed_ids.has(id)
      and (before.players.has(:person(id)) or not after.players.has(:person(id)))
  })
}

pub fn start_is_final(old_race: Race?, new_race: Race?) -> Bool {
  before = old_race else return true
  if not before.is_started { return true }
  after = new_race else return false
  after.is_started
    and after.course == before.course
    and after.players == before.players
    and after.routes == before.routes
}

// ## Routes

pub fn picks_are_own(user_id: Str, old_race: Race?, new_race: Race?) -> Bool {
  after = new_race else return true
  after.picks.all(
    (id, pick) => id == user_id or (old_race is some(before) and before.picks.get(id) == pick)
  )
}

// A new course clears every pick. Otherwise each lasts as long as its person's seat, and at the
// start it becomes that seat's route.
pub fn picks_stand(old_race: Race?, new_race: Race?) -> Bool {
  before = old_race else return true
  after = new_race else return true
  if not after.course.has_same_routes(before.course) {
    return after.picks.is_empty() and not after.is_started
  }

  before.picks.all((id, pick) => {
    seat = after.players.find(:person(id)) else return true
    if after.is_started { after.routes.get(seat) == pick } else { after.picks.has(id) }
  })
}

// Fair routes all have the race's length, and `start_is_final` keeps them that way.
pub fn routes_are_fair(old_race: Race?, new_race: Race?) -> Bool {
  after = new_race else return true
  (old_race is some(before) and before.routes == after.routes)
    or after.routes.all(route => route.is_fair(after.course))
}

// ## Moves

pub fn moves_stay(old_race: Race?, new_race: Race?) -> Bool {
  before = old_race else return true
  after = new_race else return before.moves.is_empty()
  after.moves.size >= before.moves.size and after.moves[..before.moves.size] == before.moves[..]
}

// Nobody makes their own take-out, so those are left to the next group.
pub fn moves_are_own(user_id: Str, old_race: Race?, new_race: Race?) -> Bool {
  after = new_race else return true
  new_moves(old_race, after).all(move => move.action is :take_out or may_make(user_id, after, move))
}

// A bee's step is saved along with whichever runner's move gave it the turn.
fn may_make(user_id: Str, race: Race, move: Move) -> Bool {
  player = race.players.get(move.seat) else return false
  match player {
    :person(id) => id == user_id
    :bee(_) => move.action is :step(_) and race.players.has(:person(user_id))
  }
}

// A change that adds a move, or touches the scores, saves every score that's final.
pub fn scores_are_saved(old_race: Race?, new_race: Race?) -> Bool {
  after = new_race else return true
  not after.is_started or is_same_run(old_race, after) or scores_today(after) == after.scores
}

// ## Take-outs

// An ask is its sender's own, and lasts just until the next move.
pub fn asks_are_own(user_id: Str, old_race: Race?, new_race: Race?) -> Bool {
  after = new_race else return true
  before = old_race else return after.asks.is_empty()
  if after.moves.size != before.moves.size { return after.asks.is_empty() }
  before.asks.all(seat => after.asks.has(seat))
    and after.asks.all(seat => before.asks.has(seat) or after.players.get(seat) == :person(user_id))
}

// The sender has a say, and with their ask, enough of those with a say have asked.
pub fn take_outs_are_agreed(user_id: Str, old_race: Race?, new_race: Race?) -> Bool {
  after = new_race else return true
  if not new_moves(old_race, after).any(move => move.action is :take_out) { return true }
  before = old_race else return false
  sender = before.players.find(:person(user_id)) else return false
  game = replayed(before) else return false
  seats_with_say(game, before.players).has(sender) and before.is_agreed(game, sender)
}

// `take_outs_are_agreed` counts with the same functions as the mutation, so it would share a
// mistake of theirs. This rules out the worst harm without them: it takes the sender, and another
// person who had asked before. Those asks were about whoever had the turn, so this also refuses a
// take-out that follows another move in the same change.
pub fn nobody_takes_out_alone(user_id: Str, old_race: Race?, new_race: Race?) -> Bool {
  after = new_race else return true
  added = new_moves(old_race, after)
  if not added.any(move => move.action is :take_out) { return true }
  before = old_race else return false
  sender = before.players.find(:person(user_id)) else return false
  is_backed = before.asks.any(seat => {
    seat != sender and seat != added[0].seat and before.players.get(seat) is some(:person(_))
  })

  is_backed and sender != added[0].seat and not added[1..].any(move => move.action is :take_out)
}

// ## Rematches

// `saved` is the State before the change.
pub fn rematches_are_earned(user_id: Str, saved: State, old_race: Race?, new_race: Race?) -> Bool {
  after = new_race else return true

  // Only a new race becomes a rematch. Otherwise its host could make way for a second one.
  if old_race is some(before) { return after.rematch_of == before.rematch_of }
  raced_id = after.rematch_of else return true
  saved.races.get(raced_id) is some(raced)
    and raced.players.has(:person(user_id))
    and raced.is_over()
}

// ## What several rules use

fn new_moves(old_race: Race?, after: Race) -> [Move] {
  old_count = if old_race is some(before) { before.moves.size } else { 0 }
  if old_count >= after.moves.size { [] } else { after.moves[old_count..] }
}

fn is_same_run(old_race: Race?, after: Race) -> Bool {
  old_race is some(before) and before.moves == after.moves and before.scores == after.scores
}

fn scores_today(race: Race) -> List<Score>? { final_scores(try replayed(race)) }

// This is none if a move is against the rules, where `Race.game` would panic.
fn replayed(race: Race) -> Game? {
  replay(race.course, race.players.size, race.routes, race.moves)
}
