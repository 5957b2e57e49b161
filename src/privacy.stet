// Proves that asking for a race tells a stranger nothing about it, and tells nobody another's pick.
// Each second request is made inside `proof_only`, so that it has to be proved to return too.
// Nothing calls this code.
import calls { CallError }
import error
import server/backend { User }
import ../share/route { Route }
import ./invitations { Preview }
import ./race { Race }
import ./races { ShownRace }
import ./state { State }

type Reply = shown(ShownRace) | invited(Preview) | refused(CallError) | failed(error.Error)

fn reply_to(user: User, db: State, id: Text) -> Reply {
  shown = races.one(user, db, id) catch failure {
    return match failure {
      CallError(refusal) => :refused(refusal)
      error.Error(other) => :failed(other)
    }
  }

  :shown(shown)
}

fn reply_to_code(user: User, db: State, code: Text) -> Reply {
  preview = invitations.preview(user, db, code) catch failure {
    return match failure {
      CallError(refusal) => :refused(refusal)
      error.Error(other) => :failed(other)
    }
  }

  :invited(preview)
}

// Adding, changing or deleting a race that the user has no seat in changes no reply or refusal,
// apart from who is waiting in a rematch of a race that the user ran in.
pub fn hidden_race_changes_no_reply(
  user: User,
  edit db: State,
  asked_id: Text,
  hidden_id: Text,
  changed: Race?,
) -> ProofOnly<Bool> fails nothing {
  claim result

  if is_seated(user, db.races.get(hidden_id)) or is_seated(user, changed) {
    return proof_only(true)
  }

  if is_seated(user, db.races.get(asked_id))
      and waiting_host(db.races.get(hidden_id), asked_id) != waiting_host(changed, asked_id) {
    return proof_only(true)
  }

  before = reply_to(user, db, asked_id)
  if changed is some(race) { db.races.put(hidden_id, race) } else { db.races.remove(hidden_id) }
  suppose_lookup_returns(db, asked_id)
  proof_only(identical(before, reply_to(user, db, asked_id)))
}

// Swapping another person's pick for any other changes no reply or refusal about a race or an
// invitation, even for the host.
pub fn other_pick_changes_no_reply(
  user: User,
  edit db: State,
  asked_id: Text,
  code: Text,
  race_id: Text,
  picker_id: Text,
  other_pick: Route,
) -> ProofOnly<Bool> fails nothing {
  claim result

  var race = db.races.get(race_id) else return proof_only(true)
  if picker_id == user.id or not race.picks.has(picker_id) or not other_pick.is_fair(race.course) {
    return proof_only(true)
  }

  before = (reply_to(user, db, asked_id), reply_to_code(user, db, code))
  spec was = race
  race.picks[picker_id] = other_pick
  proof filter_same(was.players, player => was.has_pick(player), player => race.has_pick(player))
  db.races.put(race_id, race)
  suppose_lookup_returns(db, asked_id)
  proof_only(identical(before, (reply_to(user, db, asked_id), reply_to_code(user, db, code))))
}

// The store's lookup of a race's rematch only panics if there are two, which it refuses to save.
// The prover can't see that, so these go on just where it has returned, and privacy.tests tries it.
fn suppose_lookup_returns(db: State, id: Text) { _ = db.races.find(it => it.rematch_of, id) }

// This doesn't use access.stet, or a mistake there would change the rule along with the code.
fn is_seated(user: User, race: Race?) -> Bool {
  race is some(found) and found.players.has(:person(user.id))
}

// Who hosts this race, if it's a rematch of `old_id` that hasn't started.
fn waiting_host(race: Race?, old_id: Text) -> Text? {
  found = try race
  if found.rematch_of == old_id and not found.is_started { found.host_id } else { none }
}
