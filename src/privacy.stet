// Proves that asking for a race tells a stranger nothing about it. Nothing calls this code.
import calls { CallError }
import error
import server/backend { User }
import ./race { Race }
import ./races { ShownRace }
import ./state { State }

type Reply = shown(ShownRace) | refused(CallError) | failed(error.Error)

fn reply_to(user: User, db: State, id: Text) -> Reply {
  shown = races.one(user, db, id) catch failure {
    return match failure {
      CallError(refusal) => :refused(refusal)
      error.Error(other) => :failed(other)
    }
  }

  :shown(shown)
}

// Adding, changing or deleting a race that the user has no seat in changes no reply or refusal.
pub fn hidden_race_changes_no_reply(
  user: User,
  edit db: State,
  asked_id: Text,
  hidden_id: Text,
  changed: Race?,
) -> ProofOnly<Bool> fails nothing {
  claim result

  if is_seated(user, db.races.get(hidden_id)) or is_seated(user, changed) {
    return proof_only(true)
  }

  before = reply_to(user, db, asked_id)
  if changed is some(race) { db.races.put(hidden_id, race) } else { db.races.remove(hidden_id) }
  proof_only(identical(before, reply_to(user, db, asked_id)))
}

// This doesn't use access.stet, or a mistake there would change the rule along with the code.
fn is_seated(user: User, race: Race?) -> Bool {
  race is some(found) and found.players.has(:person(user.id))
}
