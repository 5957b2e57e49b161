// Picking a route before the start.
import tasks
import test_tabs { BrowserTab, css, role }
import server/scenarios { TestClient, kill, start, wait }
import ../share/course { usual_course }
import ../share/route { fair_routes, race_length, route }
import ../share/square { square }
import ./helpers/accounts { joined }
import ./helpers/reading { drawn_on }
import ./helpers/requests {
  all_drop_out, code_of, game_of, leave_no_length, lineup_of, pick, routes_in, start_race,
}
import ./helpers/setups { crossing }
import ./invitations
import ./lobby
import ./main { play }
import ./races

with scenarios

// What each of them is told that their own pick is.
fn picks_of(runners: [TestClient], id: Str) -> List<Text> {
  runners.map(runner => runner.send(Server.races.one(id)).my_pick?.label() else "none")
}

const three_picks: List<Text> = ["1-2-3 from A3", "3-2-1 from C2", "2-1-3 from E1"]

fn all_picked() -> (List<TestClient>, Text) {
  (runners, id) = crossing(["Ann", "Bo", "Cy"])
  for seat, label in three_picks { pick(runners[seat], id, label) }
  (runners, id)
}

test "a pick can be changed until the start, outlasts a restart, and is the route that's run" {
  play(() => {
    (runners, id) = crossing(["Ann", "Bo"])
    for label in ["2-1-3 from E1", "3-2-1 from C2"] { pick(runners[1], id, label) }
    kill()
    start([])
    expect picks_of(runners, id) == ["none", "3-2-1 from C2"]
    expect runners[0].send(Server.races.one(id)).picked == [lineup_of(runners[0], id).players[1]]

    pick(runners[0], id, "1-2-3 from A3")
    start_race(runners[0], id)
    for runner in runners {
      expect pick(runner, id, "2-1-3 from E1") fails e and e.message.contains("already started")
      expect routes_in(runner, id).map(it => it.label()) == ["1-2-3 from A3", "3-2-1 from C2"]
    }
  })
}

test "only a runner can pick, and only a fair route in a race that has own routes" {
  play(() => {
    (runners, id) = crossing(["Ann", "Bo"])
    (ann, bo) = (runners[0], runners[1])
    pick(bo, id, "3-1-2 from A5")
    for label in ["1-2-3 from B1", "1-2-3 from F4", "2-3-1 from E4"] {
      expect pick(bo, id, label) fails e and e.message.contains("isn't a fair route")
    }

    expect pick(joined("Mal"), id, "1-2-3 from A1") fails e and e.kind is :not_found
    expect picks_of(runners, id) == ["none", "3-1-2 from A5"]

    ann.send(Server.lobby.set_order(id, each(:numbered, :free)))
    expect pick(bo, id, "1-2-3 from A1") fails e and e.message.contains("doesn't have own routes")
    ann.send(Server.lobby.set_order(id, :own))
    leave_no_length(ann, id)
    expect pick(bo, id, "1-2-3 from E5") fails e and e.message.starts_with("No length fits")
  })
}

test "a pick stays with its person, until they leave or a checkpoint moves" {
  play(() => {
    (runners, id) = all_picked()
    [ann, bo, cy] = runners else never
    ann.send(Server.lobby.order_seats(id, lineup_of(ann, id).players.reversed()))
    ann.send(Server.lobby.add_bee(id))
    ann.send(Server.lobby.place_marker(id, :third, square("E4")))
    expect picks_of(runners, id) == three_picks

    cy.send(Server.lobby.leave(id))
    _ = cy.send(Server.invitations.accept(code_of(ann, id)))
    expect picks_of(runners, id) == ["1-2-3 from A3", "3-2-1 from C2", "none"]

    ann.send(Server.lobby.place_marker(id, :third, square("E5")))
    expect picks_of(runners, id) == ["none", "none", "none"]
    expect race_length(lineup_of(ann, id).course) == 12
    expect pick(bo, id, "1-2-3 from E5") fails e and e.message.contains("isn't a fair route")
  })
}

test "another grid or order clears the picks, but not the same one, or a move of the hidden start" {
  play(() => {
    (runners, id) = all_picked()
    ann = runners[0]
    ann.send(Server.lobby.set_grid(id, :spoon))
    ann.send(Server.lobby.set_order(id, :own))
    ann.send(Server.lobby.place_marker(id, :start, square("A3")))
    expect ann.send(Server.lobby.place_marker(id, :first, square("B3"))) fails _
    expect picks_of(runners, id) == three_picks

    ann.send(each(Server.lobby.set_grid(id, :jar), Server.lobby.set_order(id, :free)))
    ann.send(Server.lobby.set_grid(id, :spoon))
    ann.send(Server.lobby.set_order(id, :own))
    expect picks_of(runners, id) == ["none", "none", "none"]
  })
}

test "after a removal and a new order of seats, the others run their own picks" {
  play(() => {
    (runners, id) = all_picked()
    ann = runners[0]
    ann.send(Server.lobby.remove(id, lineup_of(ann, id).players[1]))
    ann.send(Server.lobby.order_seats(id, lineup_of(ann, id).players.reversed()))
    start_race(ann, id)
    expect routes_in(ann, id).map(it => it.label()) == ["2-1-3 from E1", "1-2-3 from A3"]
  })
}

test "two people can pick the same route, and the rest are dealt other orders" {
  play(() => {
    (runners, id) = crossing(["Ann", "Bo", "Cy"])
    for _ in 0..3 { runners[0].send(Server.lobby.add_bee(id)) }
    for runner in runners[..2] { pick(runner, id, "1-2-3 from A1") }
    start_race(runners[0], id)
    routes = routes_in(runners[0], id)
    expect game_of(runners[0], id).runners[..2].all(it => it.square == square("A1"))
    expect Set.of(routes[2..].map(it => it.order)).size == 4
    expect routes[2..].all(
      it => it.order is not :one_two_three and fair_routes(usual_course(:spoon)).has(it)
    )

    kill()
    start([])
    expect routes_in(runners[2], id) == routes
    all_drop_out(runners, id)
    expect game_of(runners[0], id).runners[3..].all(it => it.status is :finished)
  })
}

test "of picks that are sent at once with the start, each is either run or refused" {
  play(() => {
    (runners, id) = crossing(["Ann", "Bo", "Cy"])
    pick(runners[1], id, "1-3-2 from B4")
    racing = [
      runners[0].new_call(Server.lobby.start(id, lineup_of(runners[0], id))),
      runners[1].new_call(Server.lobby.pick_route(id, route("3-2-1 from C2"))),
      runners[2].new_call(Server.lobby.pick_route(id, route("2-1-3 from E1"))),
    ]
    are_made = simulate(only: [], () => tasks.map_index(3, i => racing[i].send().status() == 200))
    routes = routes_in(runners[0], id).map(it => it.label())
    expect are_made[0] and routes[1] == if are_made[1] { "3-2-1 from C2" } else { "1-3-2 from B4" }
    expect not are_made[2] or routes[2] == "2-1-3 from E1"
  })
}

// ## Through the page

fn markers_on(tab: BrowserTab) -> List<Text> { tab.texts(css(".marker")) }
fn who_has_picked(tab: BrowserTab) -> List<Text> { tab.texts(css("li:has(.success) .runner-name")) }

test "the lobby shows the length, and each order's fair starts on their squares" with test_tabs {
  play(() => {
    (runners, id) = crossing(["Ann", "Bo"])
    tab = runners[each(0, 1)].open_tab("/races/{id}")
    expect tab.is_visible("5 × 5 grid, own routes")
      and tab.is_visible("Every route is 11 steps long.")
    expect markers_on(tab) == ["1", "2", "3"]
    for (order, starts) in [
      ("1-2-3", "A1 A3 B4 C5 E5"), ("1-3-2", "A1 A3 B4 C5 E5"), ("2-1-3", "E1 E5"),
      ("2-3-1", "D1 E2 D5"), ("3-1-2", "C1 B2 A3 A5"), ("3-2-1", "D1 C2 A4 B5"),
    ] {
      tab.click(order)
      expect tab.texts(css(".fair-start")).join(" ") == starts
      for label in starts.words() {
        expect drawn_on(tab, `[aria-label="Pick ` + "{order} from {label}" + `"]`) == label
      }
    }
  })
}

test "you see your own pick, and only that the others have one" with test_tabs {
  play(() => {
    (runners, id) = crossing(["Ann", "Bo"])
    (hers, his) = (runners[0].open_tab("/races/{id}"), runners[1].open_tab("/races/{id}"))
    for target in ["2-1-3", "Pick 2-1-3 from E1"] { his.click(target) }
    wait(2s)
    shown = hers.screen()
    for target in ["3-2-1", "Pick 3-2-1 from C2"] { his.click(target) }
    wait(2s)
    expect hers.screen() == shown and hers.count(css(".my-pick strong")) == 0
    expect who_has_picked(hers) == ["Bo"] and who_has_picked(his) == ["Bo"]

    his.reload()
    expect his.texts(css(".my-pick strong")) == ["3-2-1 from C2"]
      and drawn_on(his, ".seat-1") == "C2"
  })
}

test "the host can start while their own pick is still being saved" with test_tabs {
  play(() => {
    (runners, id) = crossing(["Ann", "Bo"])
    tab = runners[0].open_tab("/races/{id}")
    tab.set_network(:late_request(1500ms))
    for target in ["Pick 1-2-3 from B4", "Start the race", "Start now"] { tab.click(target) }
    wait(10s)
    expect routes_in(runners[0], id)[0] == route("1-2-3 from B4")
  })
}

test "the host puts a checkpoint where the start was, and everyone sees their pick go"
    with test_tabs {
  play(() => {
    (runners, id) = all_picked()
    (hers, his) = (runners[0].open_tab("/races/{id}"), runners[1].open_tab("/races/{id}"))
    hers.click("Move checkpoints")
    expect hers.texts(css(".picker button")) == ["1", "2", "3"]
    hers.click("A5")
    wait(2s)
    expect his.is_visible("Every route is 13 steps long.") and who_has_picked(his).is_empty()
    expect his.count(css(".my-pick strong")) == 0
    hers.type("Checkpoints", "numbered")
    wait(2s)
    expect his.is_visible(role(:img, "Start on D2"))
      and his.count(css(".race-length, .orders")) == 0
  })
}

test "the lobby says when no length fits, and offers no pick or start" with test_tabs {
  play(() => {
    (runners, id) = crossing(["Ann", "Bo"])
    leave_no_length(runners[0], id)
    tabs = runners.map(runner => runner.open_tab("/races/{id}"))
    for tab in tabs {
      expect tab.is_visible("No length fits all six orders, so this course has no fair routes.")
      expect tab.count(css(".fair-start")) == 0
    }

    expect tabs[0].is_disabled("Start the race")
    tabs[0].type("Checkpoints", "free")
    for target in ["Start the race", "Start now"] { tabs[0].click(target) }
    expect tabs[0].is_visible("Your move at 0 s. Head for checkpoint 1 or 2 or 3.")
  })
}
