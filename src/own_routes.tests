// Races in which each runner has their own route.
import test_tabs { css }
import server/scenarios { TestClient, kill, start }
import ../share/course { Marker, usual_course }
import ../share/route { Route, fair_routes, race_length }
import ../share/square { square }
import ./account { joined }
import ./invitations { code_of }
import ./lobby { lineup_of, start_race }
import ./main { play }
import ./moves { game_of }
import ./races

with scenarios

// A race with own routes on the usual 5 × 5 course. The first of these people is its host.
pub fn crossing_of(runners: [TestClient], title: Str = "Crossing") -> Text {
  id = runners[0].send(Server.races.host(title))
  accepting = Server.invitations.accept(code_of(runners[0], id))
  for friend in runners[1..] { _ = friend.send(accepting) }
  runners[0].send(Server.lobby.set_grid(id, :spoon))
  id
}

pub fn crossing(names: [Str]) -> (List<TestClient>, Text) {
  runners = names.map(name => joined(name))
  id = crossing_of(runners)
  (runners, id)
}

pub fn routes_in(runner: TestClient, id: Str) -> List<Route> {
  runner.send(Server.races.one(id)).routes
}

test "a race that has just been hosted has own routes on the 7 × 7 grid, 16 steps long"
    with test_tabs {
  play(() => {
    tab = joined("Ann").open_tab("/")
    tab.type("Name of the race", "Derby")
    tab.click("Host a race")
    expect tab.is_visible("7 × 7 grid, own routes") and tab.value("Checkpoints") == "own"
    expect tab.is_visible("Every route is 16 steps long.")
    expect tab.texts(css("label:last-child option")) == ["1, 2, then 3", "Any order", "Own routes"]
  })
}

test "six runners are dealt the six orders, which outlast a restart" {
  play(() => {
    (runners, id) = crossing(["Ann", "Bo"])
    for _ in 0..4 { runners[0].send(Server.lobby.add_bee(id)) }
    expect routes_in(runners[0], id).is_empty()
    start_race(runners[0], id)
    routes = routes_in(runners[0], id)
    expect Set.of(routes.map(it => it.order)).size == 6
    expect routes.all(it => fair_routes(usual_course(:spoon)).has(it))
    expect game_of(runners[1], id).runners.map(it => it.square) == routes.map(it => it.start)
    kill()
    start([])
    expect routes_in(runners[1], id) == routes
  })
}

test "races that are alike aren't all dealt alike" {
  play(() => {
    runners = [joined("Ann"), joined("Bo")]
    deals = List.filled_by(8, _ => {
      id = crossing_of(runners)
      start_race(runners[0], id)
      routes_in(runners[0], id)
    })

    expect Set.of(deals).size > 4
  })
}

test "a checkpoint swaps places with the hidden start" {
  play(() => {
    (runners, id) = crossing(["Ann", "Bo"])
    runners[0].send(Server.lobby.place_marker(id, :first, square("A5")))
    expect race_length(lineup_of(runners[0], id).course) == 13
    runners[0].send(Server.lobby.set_order(id, :numbered))
    start_race(runners[0], id)
    expect game_of(runners[0], id).runners.all(it => it.square == square("D2") and it.route is none)
  })
}

pub fn leave_no_length(host: TestClient, id: Str) {
  for (marker, label) in [(Marker.first, "A1"), (:second, "A2"), (:third, "D4")] {
    host.send(Server.lobby.place_marker(id, marker, square(label)))
  }
}

test "if no length fits, a race can't start with own routes, but can in any order" {
  play(() => {
    (runners, id) = crossing(["Ann", "Bo"])
    leave_no_length(runners[0], id)
    expect start_race(runners[0], id) fails e and e.message.starts_with("No length fits")
    runners[0].send(Server.lobby.set_order(id, :free))
    start_race(runners[0], id)
    expect runners[0].send(Server.races.one(id)).is_started
  })
}
