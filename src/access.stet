// Who may see and do what. Queries and mutations get their rows from these functions, and don't
// test the user themselves.
import calls
import sha256
import server/backend { User }
import server/private_rows
import ./race { Race }
import ./state { State }

// The races that the user has a seat in, each with its id, newest first.
pub fn own_races(db: State, user: User) -> List<(Text, Race)> {
  db.races.all_with_key(it => it.runner, user.id).reversed().to_list()
}

pub fn seat_of(user: User, race: Race) -> Int? { race.players.find(:person(user.id)) }

pub fn is_host(user: User, race: Race) -> Bool { race.host_id == user.id }

// Returns a race and the user's seat. A stranger can't tell it from one that doesn't exist.
pub fn as_runner(db: State, user: User, id: Str) -> (Race, Int) {
  claim succeeds == has_seat(db, user, id)
  claim if succeeds { result.0.players.get(result.1) == :person(user.id) }

  if db.races.get(id) is some(race) and seat_of(user, race) is some(seat) { return (race, seat) }
  fail calls.not_found("You aren't in that race, or its host has canceled it.")
}

spec fn has_seat(db: State, user: User, id: Str) -> Bool {
  db.races.row(id) is some(race) and race.players.has(:person(user.id))
}

pub fn invitation_code(db: State, user: User, id: Str) -> Text? {
  claim if result is not none { has_seat(db, user, id) }

  if seat_of(user, try db.races.get(id)) is none { return none }
  stored = try db.invitations.get(id)
  stored.read(private_rows.read_as(id))?.code
}

// Returns the race that a code invites people to, and its id.
pub fn by_code(db: State, typed: Str) -> (Text, Race) {
  hash = sha256.sha256(typed.trim().upper_ascii())
  if db.invitations.find(it => it.code_hash, hash) is some((id, _))
      and db.races.get(id) is some(race) {
    return (id, race)
  }

  fail calls.not_found("No race has that code. Check it with your host.")
}

// Why someone who has been invited can't take a seat, or none if they can.
pub fn joining_refusal(_user: User, race: Race) -> Text? {
  if race.is_full() { return "Every seat in this race is taken." }
  none
}
