// Hosting a race, and reading the ones that you're in.
import calls
import server/backend { After, Tx, User }
import ../share/course { Course, usual_course }
import ../share/game { Move }
import ../share/route { Route }
import ../share/seats { Player }
import ../share/standings { Score, final_scores }
import ./access
import ./account
import ./invitations
import ./names
import ./race { Race }
import ./state { State, max_recent_races }

pub type Title = race.Title

pub type Stage =
  | not_started
  | my_move
  | waiting_for(name: Text)
  | won(names: List<Text>, seconds: Int)
  | nobody_finished

pub data ListedRace { key id: Text, title: Text, stage: Stage }

// Those that await the user's move come first, and otherwise the newest does.
export query mine(user: User, db: State) -> List<ListedRace> {
  claim if succeeds {
    every id: Text {
      result.any(listed => listed.id == id) == access.has_seat(db, user, id)
    }
  }

  claim if succeeds {
    every at in 1..result.size {
      result[at - 1].stage is :my_move or result[at].stage is not :my_move
    }
  }

  access.own_races(db, user)
    .map(((id, race)) => ListedRace { id, title: race.title, stage: stage_of(db, user, race) })
    .sorted_by(listed => listed.stage is not :my_move)
}

fn stage_of(db: State, user: User, race: Race) -> Stage {
  if not race.is_started { return :not_started }

  // Most of a list is races that are over, and their saved scores spare it replaying them.
  if race.scores.size == race.players.size { return result_of(db, race, race.scores) }
  game = race.game()
  turn = game.turn() else return result_of(db, race, final_scores(game))
  if access.seat_of(user, race) == turn {
    :my_move
  } else {
    :waiting_for(entrants_of(db, race)[turn].name)
  }
}

fn result_of(db: State, race: Race, scores: [Score]) -> Stage {
  best = scores.filter(score => score.place == 1)
  first = best.first() else return :nobody_finished
  entrants = entrants_of(db, race)
  :won(best.map(score => copy entrants[score.seat].name), first.seconds)
}

pub data Entrant { player: Player, name: Text, is_host: Bool }

// In seat order.
pub fn entrants_of(db: State, race: Race) -> List<Entrant> {
  shown = names.told_apart(race.players.map(player => match player {
    :person(id) => account.name_of(db, id)
    :bee(name) => name
  }))

  List.filled_by(race.players.size, seat => Entrant {
    player: race.players[seat],
    name: shown[seat],
    is_host: race.players[seat] == :person(race.host_id),
  })
}

pub data ShownRace {
  id: Text,
  title: Text,
  course: Course,
  entrants: List<Entrant>,
  my_seat: Int,
  is_host: Bool,
  is_started: Bool,
  my_pick: Route?,
  picked: List<Player>,  // those who have a pick
  routes: List<Route>,
  moves: List<Move>,
  asks: List<Int>,
  code: Text?,
  rematch_maker: Int?,  // the seat of whoever has made a rematch that hasn't started
}

export query one(user: User, db: State, id: Text) -> ShownRace {
  claim succeeds == access.has_seat(db, user, id)

  // The page replays the race from these.
  claim if succeeds {
    db.races.row(id) is some(saved)
      and result.course == saved.course
      and result.my_pick == saved.picks.get(user.id)
      and result.routes == saved.routes
      and result.moves == saved.moves
      and result.asks == saved.asks
      and result.is_started == saved.is_started
      and result.entrants.map(entrant => entrant.player) == saved.players
      and saved.players.get(result.my_seat) == :person(user.id)
  }

  // It names a runner just while a rematch that they host is waiting to start.
  claim if succeeds {
    every seat, entrant in result.entrants {
      (result.rematch_maker == seat) == any rematch_id: Text {
        db.races.row(rematch_id) is some(rematch)
          and rematch.rematch_of == id
          and not rematch.is_started
          and entrant.player == :person(rematch.host_id)
      }
    }
  }

  (race, my_seat) = access.as_runner(db, user, id)
  ShownRace {
    id,
    title: race.title,
    course: race.course,
    entrants: entrants_of(db, race),
    my_seat,
    is_host: access.is_host(user, race),
    is_started: race.is_started,
    my_pick: access.own_pick(user, race),
    picked: race.players.filter(player => race.has_pick(player)),
    routes: race.routes,
    moves: race.moves,
    asks: race.asks,
    code: access.invitation_code(db, user, id),
    rematch_maker: access.rematch_maker(db, id, race),
  }
}

// Returns the new race's id.
export mutation host(_: User, title: Title) -> After<NewRace, Text> {
  After(NewRace { title, code: invitations.new_code() })
}

data NewRace { title: Title, code: Text }

NewRace is backend.Change {
  fn save(self, user: User, edit db: State, edit tx: Tx) -> Text {
    // Nobody is refused while they're under the limit, and no other race changes.
    claim if (old db).recent_races(user.id, (old tx).now) < 50 {
      succeeds and access.has_seat(db, user, result)
    }

    claim if succeeds { db.races.differs_only_at((old db).races, result) }

    add(edit db, edit tx, Race(@title, user.id, tx.now, usual_course(:jar, :own)), @code)
  }
}

// Saves a new race and its code, unless its host is at their limit. Returns its id.
pub fn add(edit db: State, edit tx: Tx, take race: Race, code: Str) -> Text {
  if db.recent_races(race.host_id, tx.now) >= max_recent_races {
    fail calls.invalid(
      "You've hosted {max_recent_races} races in the last 24 hours. Wait a while, or cancel one that hasn't started."
    )
  }

  id = tx.new_id()
  db.races.insert(id, race)
  invitations.add(edit db, id, code)
  id
}
