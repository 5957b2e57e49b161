// The races that scenes begin from.
import server/scenarios { TestClient }
import ../../share/course { Grid, Marker, Order }
import ../../share/square { square }
import ../lobby
import ./accounts { invited, joined }
import ./requests { all_drop_out, lobby_of, pick, start_race }

// ## The derby, which is the usual 7 × 7 course in "1, 2, then 3"

// The first of these people is its host.
pub fn derby_of(runners: [TestClient], title: Str = "Derby") -> Text {
  id = lobby_of(runners, title)
  runners[0].send(Server.lobby.set_order(id, :numbered))
  id
}

// Ann hosts it, and Bo joins it.
pub fn derby() -> (TestClient, TestClient, Text) {
  (ann, bo) = (joined("Ann"), joined("Bo"))
  id = derby_of([ann, bo])
  (ann, bo, id)
}

// The same, but someone with this name joins it.
pub fn derby_with(full_name: Str, title: Str = "Derby") -> (TestClient, TestClient, Text) {
  (ann, (friend, _)) = (joined("Ann"), invited("friend", full_name: full_name))
  id = derby_of([ann, friend], title)
  (ann, friend, id)
}

// Ann and Bo are both on A7.
pub fn started_derby() -> (TestClient, TestClient, Text) {
  (ann, bo, id) = derby()
  start_race(ann, id)
  (ann, bo, id)
}

// ## The sprint, which takes three steps

// Starts a race on the smallest grid, from A1 through B1, C1 and D1. The first name is the host's,
// and any bees have the last seats.
pub fn started_sprint(
  names: [Str],
  order: Order = :numbered,
  bees: Int = 0,
) -> (List<TestClient>, Text) {
  started_on(names, :spoon, "A1 B1 C1 D1", order, bees)
}

pub fn ended_sprint(names: [Str], bees: Int = 0) -> (List<TestClient>, Text) {
  (runners, id) = started_sprint(names, bees: bees)
  all_drop_out(runners, id)
  (runners, id)
}

// `markers` has the start's square, and then each checkpoint's.
pub fn started_on(
  names: [Str],
  grid: Grid,
  markers: Str,
  order: Order = :numbered,
  bees: Int = 0,
) -> (List<TestClient>, Text) {
  runners = names.map(name => joined(name))
  id = lobby_of(runners, "Sprint")
  for _ in 0..bees { runners[0].send(Server.lobby.add_bee(id)) }
  runners[0].send(Server.lobby.set_grid(id, grid))
  runners[0].send(Server.lobby.set_order(id, order))
  for at, label in markers.words().list() {
    runners[0].send(Server.lobby.place_marker(id, Marker.all[at], square(label)))
  }

  start_race(runners[0], id)
  (runners, id)
}

// ## The crossing, which has own routes

// A race with own routes on the usual 5 × 5 course. The first of these people is its host.
pub fn crossing_of(runners: [TestClient], title: Str = "Crossing") -> Text {
  id = lobby_of(runners, title)
  runners[0].send(Server.lobby.set_grid(id, :spoon))
  id
}

pub fn crossing(names: [Str]) -> (List<TestClient>, Text) {
  runners = names.map(name => joined(name))
  id = crossing_of(runners)
  (runners, id)
}

// Ann runs 1-2-3 from A3, and Bo runs 3-2-1 from C2.
pub fn start_crossing(runners: [TestClient], id: Str) {
  pick(runners[0], id, "1-2-3 from A3")
  pick(runners[1], id, "3-2-1 from C2")
  start_race(runners[0], id)
}

// After these, Bo has won in 43 s, and Ann is second in 47 s.
pub const crossing_steps = "B3 D2 B2 D3 C2 D4 D2 E4 C2 D4 C3 D3 B3 C3 B3 C3 D3 C3 E3 D3 D2 E4"
