// What the server saves, and the rules that it follows. Rows are held in memory, and each change is
// synced to a log on disk before the reply is sent.
import sha256
import server/members
import server/private_rows { Private }
import server/saved_state
import server/store
import ./race { Race }
import ./race_rules
import ./roles { Role }

// A form shows the message that follows each `where`.
pub type UserName = Text
  where not it.is_blank() and it.char_count() <= 100, "Enter a name of up to 100 characters."

pub data RaceIndexes {
  runner: store.Index<Text>,
  hosted: store.Index<(Text, Moment)>,
  rematch_of: store.Index<Text>,
}

pub RaceIndexes is store.Indexes<Text, Race> {
  fn add_keys(edit self, _id: Text, race: Race) {
    claim every id: Text {
      @runner.has(id) == ((old @runner).has(id) or race.players.has(:person(id)))
    }

    claim every id: Text {
      @rematch_of.has(id) == ((old @rematch_of).has(id) or race.rematch_of == id)
    }

    @hosted.add((race.host_id, race.created))

    // This key is unique, so the store refuses a second rematch. One that's canceled is deleted.
    if race.rematch_of is some(old_id) { @rematch_of.add_unique(old_id) }
    for player in race.players {
      if player is :person(id) { @runner.add(id) }
    }
  }
}

// An invitation to a race. Its code is all that it takes to get a seat, so these rows are private.
// Their owner is the race.
pub data Invitation { code: Text }

pub data InvitationIndexes { code_hash: store.Index<[u8; 32]> }

pub InvitationIndexes is store.Indexes<Text, Private<Invitation>> {
  fn add_keys(edit self, _race_id: Text, stored: Private<Invitation>) {
    hash = sha256.sha256(stored.read_for_index(@code_hash).code)
    @code_hash.add_unique(hash)
  }
}

pub type State {
  // By user id. Show these to others, and not email addresses.
  pub names: store.Table<Text, UserName> = store.Table(),
  pub races: store.Table<Text, Race, store.InMemory, RaceIndexes> = store.Table(),  // by id
  // By race id.
  pub invitations: store.Table<Text, Private<Invitation>, store.InMemory, InvitationIndexes> =
    store.Table(),
}

pub State is store.Tables

// How many races that are less than 24 hours old one account may have hosted.
pub const max_recent_races = 50

// A race that's canceled is deleted, so it doesn't count. One from the future does, since the clock
// may have been set back.
pub fn State.recent_races(self, host_id: Str, now: Moment) -> Size {
  @races.all_by(it => it.hosted).under(host_id).after((Text(host_id), now - 24h)).count()
}

pub const database = saved_state.Database<State>.new()

// Users sign in with an email address that they've shown is theirs. Their session is in a cookie.
pub const store_options: saved_state.Options = saved_state.Options {
  members: members.Options {
    token_transport: :cookie,
    names: :confirmed_emails,
    // So that an admin who leaves can be removed by another. Any admin can then demote or disable
    // the rest, so say that in your README.
    top_role: Role.admin.rank(),
  },
}

pub State is saved_state.Stored {
  keeps_members = true
  keeps_jobs = true
  staff_role = Role.staff.rank()  // The lowest rank for an export that takes `Staff`.

  // This runs after every change, whichever mutation, job or sign-up made it. If a rule is broken,
  // nothing is saved, and each `proved require` shows that none of them can break it. To add a
  // rule, copy one in the group where it belongs, and test it in state.tests.
  fn rules(before: State, after: State, edit tx: saved_state.Tx) {
    // A new table won't compile until it's listed here. Give it a rule first.
    State { names, races: _, invitations: _ } = after

    // This one has to stay here. If `rules` had no `proved require` of its own, the groups' would
    // have to be proved for any two States, and not just for the changes that the server makes.
    names_are_own = tx.keeps_rule(
      "only staff can set someone else's name",
      names.all_changes(before.names, (member_id, _, _) => member_id == tx.user_id)
        or tx.role >= Role.staff.rank(),
    )
    proved require names_are_own

    keep_hosting_rules(before, after, edit tx)
    keep_lobby_rules(before, after, edit tx)
    keep_route_rules(before, after, edit tx)
    keep_move_rules(before, after, edit tx)
    keep_take_out_rules(before, after, edit tx)
    keep_rematch_rules(before, after, edit tx)
  }

  // A release tests this on the rows that others have saved, and doesn't start if it's false. So
  // one that changes the rules of the race has to keep the old rules for the old races.
  fn invariants(before: State, after: State, edit checks: saved_state.Checks) {
    moves_are_fair = checks.keeps_rule(
      "every move follows the rules of the race",
      all_races(before, after, (_, now) => race_rules.moves_are_fair(now)),
    )
    proved require moves_are_fair

    scores_are_true = checks.keeps_rule(
      "a race keeps its times and places",
      all_races(before, after, race_rules.scores_are_true),
    )
    proved require scores_are_true
  }
}

// Whether each race that has changed passes a test, which is given it as it was and as it is.
inline fn all_races(before: State, after: State, passes: fn(Race?, Race?) -> Bool) -> Bool {
  after.races.all_changes(before.races, (_, was, now) => passes(was, now))
}

fn keep_hosting_rules(before: State, after: State, edit tx: saved_state.Tx) {
  hosting_is_chosen = tx.keeps_rule(
    "nobody is made a host by someone else",
    after.races.all_new_values(before.races, race => race.host_id, id => id == tx.user_id),
  )
  proved require hosting_is_chosen

  // Races are added one at a time, or several could share the last of the 50.
  hosting_is_limited = tx.keeps_rule(
    "nobody hosts more than 50 races in 24 hours",
    after.races.size() <= before.races.size() + 1 and all_races(before, after, (was, now) => {
      race = now else return true
      was is not none
        or (race.created == tx.now and before.recent_races(race.host_id, tx.now) < max_recent_races)
    }),
  )
  proved require hosting_is_limited

  // Anyone who could set a race's code could let themselves in.
  only_host_invites = tx.keeps_rule(
    "only the host makes, changes or ends an invitation",
    after.invitations.all_changes(before.invitations, (id, _, _) => {
      (before.races.get(id) else after.races.get(id)) is some(race) and race.host_id == tx.user_id
    }),
  )
  proved require only_host_invites
}

fn keep_lobby_rules(before: State, after: State, edit tx: saved_state.Tx) {
  seats_are_chosen = tx.keeps_rule(
    "nobody is given a seat by someone else",
    all_races(before, after, (was, now) => race_rules.seats_are_chosen(tx.user_id, was, now)),
  )
  proved require seats_are_chosen

  only_host_arranges = tx.keeps_rule(
    "only the host arranges, starts or cancels a race",
    all_races(before, after, (was, now) => race_rules.only_host_arranges(tx.user_id, was, now)),
  )
  proved require only_host_arranges

  removed_stay_out = tx.keeps_rule(
    "someone whom the host has removed stays out",
    all_races(before, after, (was, now) => race_rules.removed_stay_out(tx.user_id, was, now)),
  )
  proved require removed_stay_out

  start_is_final = tx.keeps_rule(
    "a race that has started keeps its course, seats and routes",
    all_races(before, after, race_rules.start_is_final),
  )
  proved require start_is_final
}

fn keep_route_rules(before: State, after: State, edit tx: saved_state.Tx) {
  picks_are_own = tx.keeps_rule(
    "nobody makes or changes another person's pick",
    all_races(before, after, (was, now) => race_rules.picks_are_own(tx.user_id, was, now)),
  )
  proved require picks_are_own

  picks_stand = tx.keeps_rule(
    "a pick is run, unless the course changes first",
    all_races(before, after, race_rules.picks_stand),
  )
  proved require picks_stand

  routes_are_fair = tx.keeps_rule(
    "every runner's route is fair",
    all_races(before, after, race_rules.routes_are_fair),
  )
  proved require routes_are_fair
}

fn keep_move_rules(before: State, after: State, edit tx: saved_state.Tx) {
  moves_stay = tx.keeps_rule(
    "a move is never changed or taken back",
    all_races(before, after, race_rules.moves_stay),
  )
  proved require moves_stay

  moves_are_own = tx.keeps_rule(
    "nobody moves for another person",
    all_races(before, after, (was, now) => race_rules.moves_are_own(tx.user_id, was, now)),
  )
  proved require moves_are_own

  scores_are_saved = tx.keeps_rule(
    "each final time and place is saved",
    all_races(before, after, race_rules.scores_are_saved),
  )
  proved require scores_are_saved
}

fn keep_take_out_rules(before: State, after: State, edit tx: saved_state.Tx) {
  asks_are_own = tx.keeps_rule(
    "nobody asks for another, and only a move clears the asks",
    all_races(before, after, (was, now) => race_rules.asks_are_own(tx.user_id, was, now)),
  )
  proved require asks_are_own

  take_outs_are_agreed = tx.keeps_rule(
    "a take-out needs more than half of those with a say, and one of them to send it",
    all_races(before, after, (was, now) => race_rules.take_outs_are_agreed(tx.user_id, was, now)),
  )
  proved require take_outs_are_agreed

  nobody_takes_out_alone = tx.keeps_rule(
    "no one person takes another out of a race",
    all_races(before, after, (was, now) => race_rules.nobody_takes_out_alone(tx.user_id, was, now)),
  )
  proved require nobody_takes_out_alone
}

fn keep_rematch_rules(before: State, after: State, edit tx: saved_state.Tx) {
  rematches_are_earned = tx.keeps_rule(
    "a rematch is made by a runner of a race that's over, and stays that race's",
    all_races(
      before,
      after,
      (was, now) => race_rules.rematches_are_earned(tx.user_id, before, was, now),
    ),
  )
  proved require rematches_are_earned
}
