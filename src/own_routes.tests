// Races in which each runner has their own route.
import test_tabs { css, role }
import server/scenarios { TestClient, kill, start, wait }
import ../share/course { Marker, usual_course }
import ../share/route { Route, fair_routes, race_length }
import ../share/square { square }
import ./account { joined }
import ./invitations { code_of }
import ./lobby { lineup_of, start_race }
import ./main { play }
import ./moves { game_of, run_steps }
import ./picks { pick }
import ./races
import ./running { drawn_on }

with scenarios

// A race with own routes on the usual 5 × 5 course. The first of these people is its host.
pub fn crossing_of(runners: [TestClient], title: Str = "Crossing") -> Text {
  id = runners[0].send(Server.races.host(title))
  accepting = Server.invitations.accept(code_of(runners[0], id))
  for friend in runners[1..] { _ = friend.send(accepting) }
  runners[0].send(Server.lobby.set_grid(id, :spoon))
  id
}

pub fn crossing(names: [Str]) -> (List<TestClient>, Text) {
  runners = names.map(name => joined(name))
  id = crossing_of(runners)
  (runners, id)
}

pub fn routes_in(runner: TestClient, id: Str) -> List<Route> {
  runner.send(Server.races.one(id)).routes
}

test "a race that has just been hosted has own routes on the 7 × 7 grid, 16 steps long"
    with test_tabs {
  play(() => {
    tab = joined("Ann").open_tab("/")
    tab.type("Name of the race", "Derby")
    tab.click("Host a race")
    expect tab.is_visible("7 × 7 grid, own routes") and tab.value("Checkpoints") == "own"
    expect tab.is_visible("Every route is 16 steps long.")
    expect tab.texts(css("label:last-child option")) == ["1, 2, then 3", "Any order", "Own routes"]
  })
}

test "six runners are dealt the six orders, which outlast a restart" {
  play(() => {
    (runners, id) = crossing(["Ann", "Bo"])
    for _ in 0..4 { runners[0].send(Server.lobby.add_bee(id)) }
    expect routes_in(runners[0], id).is_empty()
    start_race(runners[0], id)
    routes = routes_in(runners[0], id)
    expect Set.of(routes.map(it => it.order)).size == 6
    expect routes.all(it => fair_routes(usual_course(:spoon)).has(it))
    expect game_of(runners[1], id).runners.map(it => it.square) == routes.map(it => it.start)
    kill()
    start([])
    expect routes_in(runners[1], id) == routes
  })
}

test "races that are alike aren't all dealt alike" {
  play(() => {
    runners = [joined("Ann"), joined("Bo")]
    deals = List.filled_by(8, _ => {
      id = crossing_of(runners)
      start_race(runners[0], id)
      routes_in(runners[0], id)
    })

    expect Set.of(deals).size > 4
  })
}

test "a checkpoint swaps places with the hidden start" {
  play(() => {
    (runners, id) = crossing(["Ann", "Bo"])
    runners[0].send(Server.lobby.place_marker(id, :first, square("A5")))
    expect race_length(lineup_of(runners[0], id).course) == 13
    runners[0].send(Server.lobby.set_order(id, :numbered))
    start_race(runners[0], id)
    expect game_of(runners[0], id).runners.all(it => it.square == square("D2") and it.route is none)
  })
}

pub fn leave_no_length(host: TestClient, id: Str) {
  for (marker, label) in [(Marker.first, "A1"), (:second, "A2"), (:third, "D4")] {
    host.send(Server.lobby.place_marker(id, marker, square(label)))
  }
}

test "if no length fits, a race can't start with own routes, but can in any order" {
  play(() => {
    (runners, id) = crossing(["Ann", "Bo"])
    leave_no_length(runners[0], id)
    expect start_race(runners[0], id) fails e and e.message.starts_with("No length fits")
    runners[0].send(Server.lobby.set_order(id, :free))
    start_race(runners[0], id)
    expect runners[0].send(Server.races.one(id)).is_started
  })
}

// Ann runs 1-2-3 from A3, and Bo runs 3-2-1 from C2.
pub fn start_crossing(runners: [TestClient], id: Str) {
  pick(runners[0], id, "1-2-3 from A3")
  pick(runners[1], id, "3-2-1 from C2")
  start_race(runners[0], id)
}

// After these, Bo has won in 43 s, and Ann is second in 47 s.
pub const crossing_steps = "B3 D2 B2 D3 C2 D4 D2 E4 C2 D4 C3 D3 B3 C3 B3 C3 D3 C3 E3 D3 D2 E4"

test "everyone sees each route and its progress, and their own next checkpoint" with test_tabs {
  play(() => {
    (runners, id) = crossing(["Ann", "Bo"])
    start_crossing(runners, id)
    tabs = runners.map(runner => runner.open_tab("/races/{id}"))
    for tab in tabs {
      expect tab.texts(css(".turn-order .route")) == ["1-2-3 from A3", "3-2-1 from C2"]
      expect tab.texts(css(".checkpoints")) == ["1 2 3", "3 2 1"]
        and tab.texts(css(".clock")) == ["0 s", "0 s"]
      expect drawn_on(tab, ".piece .seat-0") == "A3" and drawn_on(tab, ".piece .seat-1") == "C2"
      expect tab.count(css(".marker.start")) == 0
    }

    steps = crossing_steps.words().list()
    run_steps(runners, id, steps[..2].join(" "))
    wait(2s)
    expect tabs[0].count(css(".reached")) == 0
    expect tabs.map(tab => drawn_on(tab, ".goal")) == ["D2", "E4"]

    run_steps(runners, id, steps[2..9].join(" "))
    wait(2s)
    expect tabs[1].is_visible("Your move at 20 s. Head for checkpoint 2.")
    expect tabs[1].texts(css(".reached")) == ["3", "1"]
    expect tabs[1].is_visible(role(:img, "Your next checkpoint is 2, on B3"))

    run_steps(runners, id, steps[9..].join(" "))
    wait(2s)
    expect tabs[0].texts(css(".verdict")) == ["Bo wins in 43 s"]
      and tabs[0].count(css(".goal")) == 0
  })
}
