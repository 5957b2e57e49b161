// The first release saved no scores, so State.invariants has nothing to hold its races to until
// they're added.
import server/rules
import ./race { Race }
import ./state { database }

// This keeps a change far below the store's limit, even if every race is as long as can be.
const races_per_change = 100

pub fn save_missing_scores() {
  var ids = List<Text>()
  state = database.state()
  for row in state.races.all() {
    if lacks_scores(row.value()) { ids.push(row.key()) }
  }

  for batch in ids.chunks(races_per_change) {
    database.change(rules.no_caller(), (db, _) => {
      for id in batch {
        if db.races.get(id) is some(race) and lacks_scores(race) {
          db.races.put(id, race.with_scores())
        }
      }
    })
  }
}

fn lacks_scores(race: Race) -> Bool {
  race.is_started and race.scores.is_empty() and not race.with_scores().scores.is_empty()
}
