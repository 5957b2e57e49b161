// Racing again, with no code to pass around.
import calls
import server/backend { After, Tx, User }
import ./access
import ./invitations
import ./races
import ./state { State }

// Gives the user a seat in the rematch of a race that's over, which the first to ask makes and
// hosts. Returns the rematch's id.
export mutation race_again(_: User, id: Text) -> After<RaceAgain, Text> {
  After(RaceAgain { old_id: id, code: invitations.new_code() })
}

// `code` is only used if there's no rematch yet.
data RaceAgain { old_id: Text, code: Text }

RaceAgain is backend.Change {
  fn save(self, user: User, edit db: State, edit tx: Tx) -> Text {
    old_race = access.to_race_again(db, user, @old_id)
    (id, rematch) = access.rematch_to_join(db, user, @old_id)
      else return races.add(edit db, edit tx, old_race.rematch(@old_id, user.id, tx.now), @code)
    if access.seat_of(user, rematch) is not none { return id }
    if rematch.is_full() { fail calls.invalid("That rematch is full.") }
    db.races.put(id, rematch.with_seat_for(user.id))
    id
  }
}
