// What the server saves, and the rules that it follows. Rows are held in memory, and each change is
// synced to a log on disk before the reply is sent.
import sha256
import server/members
import server/private_rows { Private }
import server/saved_state
import server/store
import ./race { Race }
import ./race_rules
import ./roles { Role }

// A form shows the message that follows each `where`.
pub type UserName = Text
  where not it.is_blank() and it.char_count() <= 100, "Enter a name of up to 100 characters."

pub data RaceIndexes {
  runner: store.Index<Text>,
  hosted: store.Index<(Text, Moment)>,
  rematch_of: store.Index<Text>,
}

pub RaceIndexes is store.Indexes<Text, Race> {
  fn add_keys(edit self, _id: Text, race: Race) {
    claim every id: Text {
      @runner.has(id) == ((old @runner).has(id) or race.players.has(:person(id)))
    }

    claim every id: Text {
      @rematch_of.has(id) == ((old @rematch_of).has(id) or race.rematch_of == id)
    }

    @hosted.add((race.host_id, race.created))

    // This key is unique, so the store refuses a second rematch. One that's canceled is deleted.
    if race.rematch_of is some(old_id) { @rematch_of.add_unique(old_id) }
    for player in race.players {
      if player is :person(id) { @runner.add(id) }
    }
  }
}

// A code is all that it takes to get a seat, so these rows are private. Their owner is the race.
pub data Invitation { code: Text }

pub data InvitationIndexes { code_hash: store.Index<[u8; 32]> }

pub InvitationIndexes is store.Indexes<Text, Private<Invitation>> {
  fn add_keys(edit self, _race_id: Text, stored: Private<Invitation>) {
    hash = sha256.sha256(stored.read_for_index(@code_hash).code)
    @code_hash.add_unique(hash)
  }
}

pub type State {
  // By user id. Show these to others, and not email addresses.
  pub names: store.Table<Text, UserName> = store.Table(),
  pub races: store.Table<Text, Race, store.InMemory, RaceIndexes> = store.Table(),  // by id
  // By race id.
  pub invitations: store.Table<Text, Private<Invitation>, store.InMemory, InvitationIndexes> =
    store.Table(),
}

pub State is store.Tables

// How many races that are less than 24 hours old one account may have hosted.
pub const max_recent_races = 50

// A race that's canceled is deleted, so it doesn't count. One from the future does, since the clock
// may have been set back.
pub fn State.recent_races(self, host_id: Str, now: Moment) -> Size {
  @races.all_by(it => it.hosted).under(host_id).after((Text(host_id), now - 24h)).count()
}

pub const database = saved_state.Database<State>.new()

// Users sign in with an email address that they've shown is theirs. Their session is in a cookie.
pub const store_options: saved_state.Options = saved_state.Options {
  members: members.Options {
    token_transport: :cookie,
    names: :confirmed_emails,
    // So that an admin who leaves can be removed by another. Any admin can then demote or disable
    // the rest, so say that in your README.
    top_role: Role.admin.rank(),
  },
}

pub State is saved_state.Stored {
  keeps_members = true
  keeps_jobs = true
  staff_role = Role.staff.rank()  // The lowest rank for an export that takes `Staff`.

  // This runs after every change, whichever mutation, job or sign-up made it. If a rule is broken,
  // nothing is saved, and each `proved require` shows that none of them can break it. To add a
  // rule, copy one of these, and test it in state.tests.
  fn rules(before: State, after: State, edit tx: saved_state.Tx) {
    // A new table won't compile until it's listed here. Give it a rule, or write `name: _`.
    State { names, races, invitations } = after

    only_own_name = names.all_changes(before.names, (member_id, _, _) => member_id == tx.user_id)
    kept_names = tx.keeps_rule(
      "only staff can set someone else's name",
      only_own_name or tx.role >= Role.staff.rank(),
    )
    proved require kept_names

    is_host = races.all_new_values(before.races, race => race.host_id, id => id == tx.user_id)
    kept_hosts = tx.keeps_rule("nobody is made a host by someone else", is_host)
    proved require kept_hosts

    // Races are added one at a time, or several could share the last of the 50.
    is_in_quota = races.size() <= before.races.size() + 1
      and races.all_changes(before.races, (_, old_race, new_race) => {
        race = new_race else return true
        old_race is not none
          or (race.created == tx.now
            and before.recent_races(race.host_id, tx.now) < max_recent_races)
      })

    kept_quota = tx.keeps_rule("nobody hosts more than 50 races in 24 hours", is_in_quota)
    proved require kept_quota

    seats_are_chosen = races.all_changes(before.races, (_, old_race, new_race) => {
      race_rules.seats_only_self(tx.user_id, old_race, new_race)
    })

    kept_seats_are_chosen =
      tx.keeps_rule("nobody is given a seat by someone else", seats_are_chosen)
    proved require kept_seats_are_chosen

    host_decides = races.all_changes(before.races, (_, old_race, new_race) => {
      race_rules.only_host_arranges(tx.user_id, old_race, new_race)
    })

    kept_host_decides =
      tx.keeps_rule("only the host arranges, starts or cancels a race", host_decides)
    proved require kept_host_decides

    removed_stay_out = races.all_changes(before.races, (_, old_race, new_race) => {
      race_rules.removed_stay_out(tx.user_id, old_race, new_race)
    })

    kept_removed_stay_out =
      tx.keeps_rule("someone whom the host has removed stays out", removed_stay_out)
    proved require kept_removed_stay_out

    // Anyone who could set a race's code could let themselves in.
    host_invites = invitations.all_changes(before.invitations, (id, _, _) => {
      (before.races.get(id) else races.get(id)) is some(race) and race.host_id == tx.user_id
    })

    kept_host_invites =
      tx.keeps_rule("only the host makes, changes or ends an invitation", host_invites)
    proved require kept_host_invites

    start_is_final = races.all_changes(before.races, (_, old_race, new_race) => {
      race_rules.start_is_final(old_race, new_race)
    })

    kept_start_is_final =
      tx.keeps_rule("a race that has started keeps its course, seats and routes", start_is_final)
    proved require kept_start_is_final

    picks_are_own = races.all_changes(before.races, (_, old_race, new_race) => {
      race_rules.picks_only_for_self(tx.user_id, old_race, new_race)
    })

    kept_picks_are_own =
      tx.keeps_rule("nobody makes or changes another person's pick", picks_are_own)
    proved require kept_picks_are_own

    picks_stand = races.all_changes(before.races, (_, old_race, new_race) => {
      race_rules.keeps_picks(old_race, new_race)
    })

    kept_picks_stand = tx.keeps_rule("a pick is run, unless the course changes first", picks_stand)
    proved require kept_picks_stand

    routes_are_fair = races.all_changes(before.races, (_, old_race, new_race) => {
      race_rules.sets_fair_routes(old_race, new_race)
    })

    kept_routes_are_fair = tx.keeps_rule("every runner's route is fair", routes_are_fair)
    proved require kept_routes_are_fair

    moves_stay = races.all_changes(before.races, (_, old_race, new_race) => {
      race_rules.keeps_moves(old_race, new_race)
    })

    kept_moves_stay = tx.keeps_rule("a move is never changed or taken back", moves_stay)
    proved require kept_moves_stay

    moves_are_own = races.all_changes(before.races, (_, old_race, new_race) => {
      race_rules.moves_only_self(tx.user_id, old_race, new_race)
    })

    kept_moves_are_own = tx.keeps_rule("nobody moves for another person", moves_are_own)
    proved require kept_moves_are_own

    asks_are_own = races.all_changes(before.races, (_, old_race, new_race) => {
      race_rules.asks_only_for_self(tx.user_id, old_race, new_race)
    })

    kept_asks_are_own =
      tx.keeps_rule("nobody asks for another, and only a move clears the asks", asks_are_own)
    proved require kept_asks_are_own

    takes_two = races.all_changes(before.races, (_, old_race, new_race) => {
      race_rules.nobody_takes_out_alone(tx.user_id, old_race, new_race)
    })

    kept_takes_two = tx.keeps_rule("no one person takes another out of a race", takes_two)
    proved require kept_takes_two

    scores_are_saved = races.all_changes(before.races, (_, old_race, new_race) => {
      race_rules.saves_scores(old_race, new_race)
    })

    kept_scores_are_saved = tx.keeps_rule("each final time and place is saved", scores_are_saved)
    proved require kept_scores_are_saved

    rematches_are_earned = races.all_changes(before.races, (_, old_race, new_race) => {
      if old_race is not none { return race_rules.keeps_rematch_of(old_race, new_race) }
      raced_id = new_race?.rematch_of else return true
      race_rules.may_race_again(tx.user_id, before.races.get(raced_id))
    })

    kept_rematches_are_earned = tx.keeps_rule(
      "a rematch is made by a runner of a race that's over, and stays that race's",
      rematches_are_earned,
    )
    proved require kept_rematches_are_earned
  }

  // A release tests this on the rows that others have saved, and doesn't start if it's false. So
  // one that changes the rules of the race has to keep the old rules for the old races.
  fn invariants(before: State, after: State, edit checks: saved_state.Checks) {
    moves_are_fair =
      after.races.all_changes(before.races, (_, _, race) => race_rules.has_fair_moves(race))
    kept_moves_are_fair =
      checks.keeps_rule("every move follows the rules of the race", moves_are_fair)
    proved require kept_moves_are_fair

    scores_are_true = after.races.all_changes(before.races, (_, old_race, new_race) => {
      race_rules.has_true_scores(old_race, new_race)
    })

    kept_scores_are_true = checks.keeps_rule("a race keeps its times and places", scores_are_true)
    proved require kept_scores_are_true
  }
}
