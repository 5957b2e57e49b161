// Hosting a race, and reading the ones that you're in.
import server/backend { Tx, User }
import ./access
import ./state { Race, State }

pub type Title = state.Title

pub data ListedRace { key id: Text, title: Text }

export query mine(user: User, db: State) -> List<ListedRace> {
  access.own_races(db, user).map(((id, race)) => ListedRace { id, title: race.title })
}

export mutation host(user: User, edit db: State, edit tx: Tx, title: Title) -> Text {
  id = tx.new_id()
  db.races.insert(id, Race { title, host_id: user.id, created: tx.now })
  id
}
