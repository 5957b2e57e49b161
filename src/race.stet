// A race, as it's saved.
import ../share/asks { asks_needed, seats_with_say }
import ../share/course { Course }
import ../share/game { Game, Move, leads_to, replay }
import ../share/route { Route }
import ../share/seats { Player, max_runners, min_runners }
import ../share/standings { Score, final_scores }
import ./bees

pub type Title = Text
  where not it.is_blank() and it.char_count() <= 60, "Give the race a name of up to 60 characters."

pub data Race {
  title: Title,
  host_id: Text,
  created: Moment,
  course: Course,
  players: List<Player>,         // in seat order
  removed_ids: List<Text> = [],  // the people whom the host has removed
  is_started: Bool = false,
  moves: List<Move> = [],
  asks: List<Int> = [],             // the seats that have asked to take the next mover out
  scores: List<Score> = [],         // what its moves have led to, which no later release may change
  routes: List<Route> = [],         // in seat order, once a race with own routes has started
  picks: Map<Text, Route> = Map(),  // by person, until the start. Each is that person's secret.
  rematch_of: Text? = none,         // the id of the race that this one runs again
}
  where are_seated(players, host_id)
    and (if is_started {
      players.size >= min_runners
    } else {
      moves.is_empty() and asks.is_empty() and scores.is_empty()
    })
    and routes.size == (if is_started and course.order is :own { players.size } else { 0 })
    and picks.all((id, pick) => {
      not is_started and course.order is :own and players.has(:person(id)) and pick.is_fair(course)
    })

fn are_seated(players: [Player], host_id: Str) -> Bool {
  players.size <= max_runners
    and players.has(:person(host_id))
    and players.all(player => players.count(other => other == player) == 1)
}

pub fn Race.new(title: Title, host_id: Str, created: Moment, course: Course) -> Race {
  Race { title, host_id, created, course, players: [:person(host_id)] }
}

// The new race that `host_id` makes by racing this one again. `id` is this one's.
pub fn Race.rematch(self, id: Str, host_id: Str, created: Moment) -> Race {
  players = [Player.person(host_id)] + @players.filter(player => player is :bee(_))
  Race { title: @title, host_id, created, course: @course, players, rematch_of: Text(id) }
}

pub fn Race.is_over(self) -> Bool { @is_started and @game().is_over() }

pub fn Race.is_full(self) -> Bool { @players.size == max_runners }

pub fn Race.has_pick(self, player: Player) -> Bool { player is :person(id) and @picks.has(id) }

pub fn Race.with_seat_for(take self, person_id: Str) -> Race {
  players = @players + [:person(person_id)]
  Race { ..self, players }
}

pub fn Race.without(take self, player: Player) -> Race {
  players = @players.filter(other => other != player)
  var picks = copy @picks
  if player is :person(id) { _ = picks.swap_remove(id) }
  Race { ..self, players, picks }
}

pub fn Race.with_course(take self, course: Course) -> Race {
  require not @is_started

  picks = if course.has_same_routes(@course) { copy @picks } else { Map<Text, Route>() }
  Race { ..self, course, picks }
}

pub fn Race.game(self) -> Game {
  replay(@course, @players.size, @routes, @moves)
    else panic("State.invariants only lets fair moves be saved")
}

pub fn Race.with_scores(take self) -> Race {
  require @is_started

  scores = final_scores(@game())
  Race { ..self, scores }
}

// Whether enough have asked to take the next mover out, once this seat has.
pub fn Race.is_agreed(self, game: Game, asker: Int) -> Bool {
  // Nobody's ask is enough by itself, however often they send it.
  claim if result {
    any seat in @asks { seat != asker and seats_with_say(game, @players).has(seat) }
  }

  with_say = seats_with_say(game, @players)
  with_say.count(seat => seat == asker or @asks.has(seat)) >= asks_needed(with_say.size)
}

// Moves for the bees until it's a person's turn, or the race is over.
pub fn Race.move_bees(edit self) {
  require @is_started
  claim adds_only_bee_steps(old self, self)
  claim @awaits_no_bee()

  var game = @game()
  while game.turn() is some(seat) and @players[seat] is :bee(_) {
    invariant adds_only_bee_steps(old self, self) and @is_at(game)

    move = Move { seat, action: :step(bees.choose_step(game, seat)) }
    game.play(move) catch _ { panic("a bee only chooses a neighboring square") }
    @moves.push(move)
  }
}

pub spec fn Race.is_at(self, game: Game) -> Bool {
  leads_to(@course, @players.size, @routes, @moves, game)
}

spec fn adds_only_bee_steps(before: Race, after: Race) -> Bool {
  identical(after, Race { ..before, moves: after.moves })
    and before.moves.is_prefix_of(after.moves)
    and after.has_only_bee_steps_after(before.moves.size)
}

pub spec fn Race.has_only_bee_steps_after(self, count: Int) -> Bool {
  every at, move in @moves {
    at < count or (move.action is :step(_) and @players.get(move.seat) is some(:bee(_)))
  }
}

// Nobody can move for a bee, so a race that waited for one would be stuck.
pub spec fn Race.awaits_no_bee(self) -> Bool {
  any game: Game {
    @is_at(game) and not (game.turn() is some(seat) and @players[seat] is :bee(_))
  }
}
