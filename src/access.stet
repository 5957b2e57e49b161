// Who may see and do what. Queries and mutations get their rows from these functions, and don't
// test the user themselves.
import calls
import sha256
import server/backend { User }
import server/private_rows
import ../share/asks { asks_needed, seats_with_say }
import ../share/game { Game }
import ../share/route { Route }
import ./race { Race }
import ./state { State }

// The races that the user has a seat in, each with its id, newest first.
pub fn own_races(db: State, user: User) -> List<(Text, Race)> {
  db.races.all_with_key(it => it.runner, user.id).reversed().to_list()
}

pub fn seat_of(user: User, race: Race) -> Int? { race.players.find(:person(user.id)) }

pub fn is_host(user: User, race: Race) -> Bool { race.host_id == user.id }

// Returns a race and the user's seat. A stranger can't tell it from one that doesn't exist.
pub fn as_runner(db: State, user: User, id: Str) -> (Race, Int) {
  claim succeeds == has_seat(db, user, id)
  claim if succeeds { result.0.players.get(result.1) == :person(user.id) }

  if db.races.get(id) is some(race) and seat_of(user, race) is some(seat) { return (race, seat) }
  fail calls.not_found("You aren't in that race, or its host has canceled it.")
}

pub spec fn has_seat(db: State, user: User, id: Str) -> Bool {
  db.races.row(id) is some(race) and race.players.has(:person(user.id))
}

pub fn as_host(db: State, user: User, id: Str) -> Race {
  claim if succeeds { result.host_id == user.id }

  (race, _) = as_runner(db, user, id)
  if not is_host(user, race) { fail calls.forbidden("Only the host can do that.") }
  race
}

// Returns a race whose course and seats the user may still change.
pub fn to_arrange(db: State, user: User, id: Str) -> Race {
  race = as_host(db, user, id)
  check_not_started(race)
  race
}

// Returns a race in which the user may still pick their route.
pub fn to_pick_in(db: State, user: User, id: Str) -> Race {
  (race, _) = as_runner(db, user, id)
  check_not_started(race)
  race
}

// Not even the host is told anyone else's.
pub fn own_pick(user: User, race: Race) -> Route? { race.picks.get(user.id) }

// Refuses a runner who can't ask to take the next mover out.
pub fn check_may_ask(game: Game, race: Race, seat: Int) {
  with_say = seats_with_say(game, race.players)
  if not with_say.has(seat) {
    fail calls.forbidden("Only the other people who are running or have finished can ask that.")
  }

  if with_say.size < asks_needed(with_say.size) {
    fail calls.forbidden("It takes two people to take a runner out, and nobody else has a say.")
  }
}

pub fn invitation_code(db: State, user: User, id: Str) -> Text? {
  claim if result is not none { has_seat(db, user, id) }

  if seat_of(user, try db.races.get(id)) is none { return none }
  stored = try db.invitations.get(id)
  stored.read(private_rows.read_as(id))?.code
}

// Returns the race that a code invites the user to, and its id.
pub fn by_code(db: State, user: User, typed: Str) -> (Text, Race) {
  claim if succeeds {
    db.races.row(result.0) is some(race)
      and identical(race, result.1)
      and is_code_of(db, result.0, typed)
      and (has_seat(db, user, result.0) or not (race.is_started or race.removed_ids.has(user.id)))
  }

  hash = sha256.sha256(typed.trim().upper_ascii())
  if db.invitations.find(it => it.code_hash, hash) is some((id, _))
      and db.races.get(id) is some(race) {
    check_welcome(user, race)
    return (id, race)
  }

  fail calls.not_found("No race has that code. Check it with your host.")
}

pub spec fn is_code_of(db: State, id: Str, typed: Str) -> Bool {
  db.invitations.rows_with(it => it.code_hash, sha256.sha256(typed.trim().upper_ascii())).has(id)
}

// Returns a race that the user may race again.
pub fn to_race_again(db: State, user: User, id: Str) -> Race {
  (race, _) = as_runner(db, user, id)
  if not race.is_over() { fail calls.forbidden("That race isn't over yet.") }
  race
}

// Returns a race's rematch and its id, if it has one. Having run in that race does for a code.
pub fn rematch_to_join(db: State, user: User, old_id: Str) -> (Text, Race)? {
  _ = as_runner(db, user, old_id)
  (id, rematch) = try db.races.find(it => it.rematch_of, old_id)
  check_welcome(user, rematch, called: "rematch")
  (id, rematch)
}

// The seat in this race of whoever made its rematch, until that starts. Its runners are shown no
// more of the rematch, since they may have no seat in it.
pub fn rematch_maker(db: State, id: Str, race: Race) -> Int? {
  claim result is none or any other: Text {
    db.races.row(other) is some(rematch) and rematch.rematch_of == Text(id)
  }

  claim every other: Text {
    if db.races.row(other) is some(rematch) and rematch.rematch_of == Text(id) {
      result == if rematch.is_started { none } else { race.players.find(:person(rematch.host_id)) }
    }
  }

  (_, rematch) = try db.races.find(it => it.rematch_of, id)
  if rematch.is_started { none } else { race.players.find(:person(rematch.host_id)) }
}

fn check_welcome(user: User, race: Race, called: Str = "race") {
  if seat_of(user, race) is not none { return }
  if race.removed_ids.has(user.id) {
    fail calls.forbidden("The host has removed you from that {called}.")
  }

  check_not_started(race, called)
}

fn check_not_started(race: Race, called: Str = "race") {
  if race.is_started { fail calls.forbidden("That {called} has already started.") }
}
