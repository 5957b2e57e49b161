// Getting a seat in a race, by its code.
import calls
import server/backend { User }
import server/private_rows { Private }
import ../share/course { Course }
import ../share/seats { no_seat_is_free }
import ./access
import ./race { Race }
import ./races { Entrant }
import ./state { Invitation, State }

// People read codes out to each other, so there's no 0, O, 1 or I.
const code_letters = "23456789ABCDEFGHJKLMNPQRSTUVWXYZ"
const code_size = 10

pub fn new_code() -> Text {
  var code = ""
  for _ in 0..code_size { code.push(code_letters[Random.below(code_letters.size)]) }
  code
}

pub fn add(edit db: State, race_id: Str, code: Str) {
  db.invitations.insert(race_id, Private(race_id, Invitation { code }))
}

pub data Preview {
  race_id: Text,
  title: Text,
  course: Course,
  entrants: List<Entrant>,
  has_seat: Bool,
  is_full: Bool,
}

export query preview(user: User, db: State, code: Text) -> Preview {
  (race_id, race) = access.by_code(db, user, code)
  Preview {
    race_id,
    title: race.title,
    course: race.course,
    entrants: races.entrants_of(db, race),
    has_seat: access.seat_of(user, race) is not none,
    is_full: race.is_full(),
  }
}

// Returns the race's id. Someone who already has a seat keeps it.
export mutation accept(user: User, edit db: State, code: Text) -> Text {
  // The user has a seat in the race that has this code, and no other race changes.
  claim if succeeds {
    access.is_code_of(old db, result, code)
      and access.has_seat(db, user, result)
      and db.races.differs_only_at((old db).races, result)
  }

  (id, race) = access.by_code(db, user, code)
  take_seat(edit db, user, id, race, no_seat_is_free)
  id
}

// Gives the user the next seat, unless they have one. Get the race from access.stet, which says
// whether they're welcome in it.
pub fn take_seat(edit db: State, user: User, id: Str, take race: Race, refusal_if_full: Str) {
  if access.seat_of(user, race) is not none { return }
  if race.is_full() { fail calls.invalid(refusal_if_full) }
  db.races.put(id, race.with_seat_for(user.id))
}
