// Races in which each runner has their own route.
import test_tabs { css, role }
import server/scenarios { kill, start, wait }
import ../share/course { usual_course }
import ../share/route { fair_routes, race_length }
import ../share/square { square }
import ./helpers/accounts { joined }
import ./helpers/reading { drawn_on }
import ./helpers/requests { game_of, leave_no_length, lineup_of, routes_in, run_steps, start_race }
import ./helpers/setups { crossing, crossing_of, crossing_steps, start_crossing }
import ./lobby
import ./main { play }
import ./races

with scenarios

test "a race that has just been hosted has own routes on the 7 × 7 grid, 16 steps long"
    with test_tabs {
  play(() => {
    tab = joined("Ann").open_tab("/")
    tab.type("Name of the race", "Derby")
    tab.click("Host a race")
    expect tab.is_visible("7 × 7 grid, own routes") and tab.value("Checkpoints") == "own"
    expect tab.is_visible("Every route is 16 steps long.")
    expect tab.texts(css("label:last-child option")) == ["1, 2, then 3", "Any order", "Own routes"]
  })
}

test "six runners are dealt the six orders, which outlast a restart" {
  play(() => {
    (runners, id) = crossing(["Ann", "Bo"])
    for _ in 0..4 { runners[0].send(Server.lobby.add_bee(id)) }
    expect routes_in(runners[0], id).is_empty()
    start_race(runners[0], id)
    routes = routes_in(runners[0], id)
    expect Set.of(routes.map(it => it.order)).size == 6
    expect routes.all(it => fair_routes(usual_course(:spoon)).has(it))
    expect game_of(runners[1], id).runners.map(it => it.square) == routes.map(it => it.start)
    kill()
    start([])
    expect routes_in(runners[1], id) == routes
  })
}

test "races that are alike aren't all dealt alike" {
  play(() => {
    runners = [joined("Ann"), joined("Bo")]
    deals = List.filled_by(8, _ => {
      id = crossing_of(runners)
      start_race(runners[0], id)
      routes_in(runners[0], id)
    })

    expect Set.of(deals).size > 4
  })
}

test "a checkpoint swaps places with the hidden start" {
  play(() => {
    (runners, id) = crossing(["Ann", "Bo"])
    runners[0].send(Server.lobby.place_marker(id, :first, square("A5")))
    expect race_length(lineup_of(runners[0], id).course) == 13
    runners[0].send(Server.lobby.set_order(id, :numbered))
    start_race(runners[0], id)
    expect game_of(runners[0], id).runners.all(it => it.square == square("D2") and it.route is none)
  })
}

test "if no length fits, a race can't start with own routes, but can in any order" {
  play(() => {
    (runners, id) = crossing(["Ann", "Bo"])
    leave_no_length(runners[0], id)
    expect start_race(runners[0], id) fails e and e.message.starts_with("No length fits")
    runners[0].send(Server.lobby.set_order(id, :free))
    start_race(runners[0], id)
    expect runners[0].send(Server.races.one(id)).is_started
  })
}

test "everyone sees each route and its progress, and their own next checkpoint" with test_tabs {
  play(() => {
    (runners, id) = crossing(["Ann", "Bo"])
    start_crossing(runners, id)
    tabs = runners.map(runner => runner.open_tab("/races/{id}"))
    for tab in tabs {
      expect tab.texts(css(".turn-order .route")) == ["1-2-3 from A3", "3-2-1 from C2"]
      expect tab.texts(css(".checkpoints")) == ["1 2 3", "3 2 1"]
        and tab.texts(css(".clock")) == ["0 s", "0 s"]
      expect drawn_on(tab, ".piece .seat-0") == "A3" and drawn_on(tab, ".piece .seat-1") == "C2"
      expect tab.count(css(".marker.start")) == 0
    }

    steps = crossing_steps.words().list()
    run_steps(runners, id, steps[..2].join(" "))
    wait(2s)
    expect tabs[0].count(css(".reached")) == 0
    expect tabs.map(tab => drawn_on(tab, ".goal")) == ["D2", "E4"]

    run_steps(runners, id, steps[2..9].join(" "))
    wait(2s)
    expect tabs[1].is_visible("Your move at 20 s. Head for checkpoint 2.")
    expect tabs[1].texts(css(".reached")) == ["3", "1"]
    expect tabs[1].is_visible(role(:img, "Your next checkpoint is 2, on B3"))

    run_steps(runners, id, steps[9..].join(" "))
    wait(2s)
    expect tabs[0].texts(css(".verdict")) == ["Bo wins in 43 s"]
      and tabs[0].count(css(".goal")) == 0
  })
}
