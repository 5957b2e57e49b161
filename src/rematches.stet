// Racing again, with no code to pass around.
import calls
import server/backend { After, Tx, User }
import ../share/game { Game }
import ../share/seats { Player }
import ./access
import ./invitations
import ./race { Race }
import ./races
import ./state { State }

// Gives the user a seat in the rematch of a race that's over, which the first to ask makes and
// hosts. Returns the rematch's id.
export mutation race_again(_: User, id: Text) -> After<RaceAgain, Text> {
  claim if succeeds { result.value.old_id == id }

  After(RaceAgain { old_id: id, code: invitations.new_code() })
}

// `code` is only used if there's no rematch yet.
data RaceAgain { old_id: Text, code: Text }

RaceAgain is backend.Change {
  fn save(self, user: User, edit db: State, edit tx: Tx) -> Text {
    claim succeeds
      == (access.has_seat(old db, user, @old_id)
        and has_ended(old db, @old_id)
        and may_have_seat(old db, user, @old_id, (old tx).now))

    // The old race is untouched, and so is every other but the rematch.
    claim if succeeds {
      identical(db.races.row(@old_id), (old db).races.row(@old_id))
        and db.races.differs_only_at((old db).races, result)
    }

    // The user has a seat in the old race's one rematch.
    claim if succeeds {
      access.has_seat(db, user, result)
        and every other: Text { is_rematch(db, other, @old_id) == (other == result) }
    }

    claim if succeeds {
      db.races.row(result) is some(saved)
        and if (old db).races.row(result) is some(was) {
          gains_seat(was, saved, user.id)
        } else {
          (old db).races.row(@old_id) is some(raced) and begins_like(raced, saved, user.id)
        }
    }

    old_race = access.to_race_again(db, user, @old_id)
    (id, rematch) = access.rematch_to_join(db, user, @old_id)
      else return races.add(edit db, edit tx, old_race.rematch(@old_id, user.id, tx.now), @code)
    invitations.take_seat(edit db, user, id, rematch, "That rematch is full.")
    id
  }
}

spec fn has_ended(db: State, id: Str) -> Bool {
  race = db.races.row(id) else return false
  race.is_started and any game: Game {
    race.is_at(game) and every runner in game.runners { runner.status is not :running }
  }
}

spec fn is_rematch(db: State, id: Str, old_id: Str) -> Bool {
  db.races.row(id) is some(race) and race.rematch_of == Text(old_id)
}

// In the rematch, or if there's none, as the host of a new one.
spec fn may_have_seat(db: State, user: User, old_id: Str, now: Moment) -> Bool {
  if every id: Text { not is_rematch(db, id, old_id) } { return db.recent_races(user.id, now) < 50 }

  any id: Text {
    is_rematch(db, id, old_id)
      and db.races.row(id) is some(race)
      and (race.players.has(:person(user.id))
        or (not race.is_started and race.players.size < 6 and not race.removed_ids.has(user.id)))
  }
}

// They get the next seat unless they have one, and nothing else changes.
spec fn gains_seat(was: Race, now: Race, user_id: Str) -> Bool {
  me = Player.person(user_id)
  identical(now, Race { ..was, players: now.players })
    and now.players == if was.players.has(me) { was.players } else { was.players + [me] }
}

spec fn begins_like(raced: Race, rematch: Race, host_id: Str) -> Bool {
  rematch.host_id == host_id
    and rematch.title == raced.title
    and rematch.course == raced.course
    and rematch.players == [Player.person(host_id)] + raced.players.filter(it => it is :bee(_))
    and rematch.picks.is_empty()
    and rematch.removed_ids.is_empty()
    and not rematch.is_started
}
