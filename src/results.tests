// The screen of a race that's over. Every figure here was worked out by hand.
import test_tabs { BrowserTab, css }
import server/scenarios
import ./helpers/reading { drawn_on, places_in_results, results_on }
import ./helpers/requests { all_drop_out, run_steps }
import ./helpers/setups { crossing, crossing_steps, start_crossing, started_sprint }
import ./lobby
import ./main { play }
import ./moves

with scenarios, test_tabs

test "runners who tie share the win, and the next is third" {
  play(() => {
    (runners, id) = started_sprint(["Ann", "Bo", "Cy"])
    run_steps(runners, id, "A2 B1 B1 A1 C1 C1 B1 C1 D1 D1 D1")
    tab = runners[0].open_tab("/races/{id}")
    expect tab.texts(css(".verdict")) == ["Bo and Cy share the win in 15 s"]
    expect results_on(tab) == ["Bo, 1, 15 s, 3, 0", "Cy, 1, 15 s, 3, 0", "Ann, 3, 17 s, 5, 2"]
  })
}

test "if nobody finishes, nobody wins, and the table says what stopped each" {
  play(() => {
    (runners, id) = started_sprint(["Ann", "Bo", "Cy"])
    run_steps(runners, id, "A2")
    for seat in [0, 2] { runners[seat].send(Server.moves.take_out(id, 1, 1)) }
    runners[2].send(Server.moves.drop_out(id))
    run_steps(runners, id, "A3 A2 ".repeat(59) + "A3")
    tab = runners[0].open_tab("/races/{id}")
    expect tab.texts(css(".verdict")) == ["Nobody finished. The honey wins."]
    expect results_on(tab) == [
      "Bo, –, Taken out, 0, 0",
      "Cy, –, Dropped out, 0, 0",
      "Ann, –, Stuck when the honey set, 120, 0",
    ]
  })
}

test "a step that finishes a runner's race counts, even though it ends past 600 s" {
  play(() => {
    (runners, id) = started_sprint(["Ann", "Bo"])
    run_steps(runners, id, "A2 B1 A1")
    runners[1].send(Server.moves.drop_out(id))
    run_steps(runners, id, "B1 C1 " + "C2 C1 ".repeat(58))
    tab = runners[0].open_tab("/races/{id}")
    expect tab.is_visible("Your move at 596 s. Head for checkpoint 3.")
    tab.click("Step to D1, 5 s")
    expect tab.texts(css(".verdict")) == ["Ann wins in 601 s"]
  })
}

test "the results sort by a column either way, and each runner keeps their place" {
  play(() => {
    (runners, id) = started_sprint(["Ann", "Bo"])
    run_steps(runners, id, "B1 A2 C1 A1 B1 C1 D1 D1")
    tab = runners[0].open_tab("/races/{id}")
    tab.click("Tunnels")
    expect results_on(tab) == ["Ann, 1, 15 s, 3, 0", "Bo, 2, 17 s, 5, 2"]
    tab.click("Tunnels")
    expect results_on(tab) == ["Bo, 2, 17 s, 5, 2", "Ann, 1, 15 s, 3, 0"]
  })
}

test "the replay puts each runner where they were after that move" {
  play(() => {
    (runners, id) = started_sprint(["Ann", "Bo"])
    run_steps(runners, id, "B1 A2 C1 A1 B1 C1 D1 D1")
    tab = runners[0].open_tab("/races/{id}")
    expect tab.texts(css(".verdict")) == ["Ann wins in 15 s"]
    expect tab.attribute("Replay, move by move", "max") == "8"
    for (move, hers, his) in [(0, "A1", "A1"), (1, "B1", "A1"), (5, "C1", "B1"), (2, "B1", "A2")] {
      tab.type("Replay, move by move", "{move}")
      expect drawn_on(tab, ".seat-0") == hers and drawn_on(tab, ".seat-1") == his
    }

    tab.type("Replay, move by move", "8")
    expect tab.texts(css(".clock")) == ["15 s", "17 s"] and tab.count(css(".piece")) == 0
  })
}

fn trail_of(tab: BrowserTab, seat: Int) -> Text {
  tab.attribute(css(".trail.seat-{seat} polyline"), "points") else never
}

// Each mark is halfway along its step, as a column and a row that count from 0.
fn cheap_marks(tab: BrowserTab, seat: Int) -> List<Text> {
  List.filled_by(tab.count(css(".trail.seat-{seat} circle")), at => {
    mark = css(".trail.seat-{seat} circle:nth-of-type({at + 1})")
    ["cx", "cy"].map(name => tab.attribute(mark, name) else never).join(",")
  })
}

test "the replay opens at the end, with each runner's trail and cheap steps" {
  play(() => {
    (runners, id) = crossing(["Ann", "Bo"])
    start_crossing(runners, id)
    run_steps(runners, id, crossing_steps)
    tab = runners[0].open_tab("/races/{id}")
    expect tab.value("Replay, move by move") == "22"
      and tab.texts(css(".clock")) == ["43 s", "47 s"]

    // Ann goes A3 B3 B2 C2 D2 C2 C3 B3 C3 D3 E3 E4, and Bo C2 D2 D3 D4 E4 D4 D3 C3 B3 C3 D3 D2.
    expect trail_of(tab, 0) == "0,2 1,2 1,1 2,1 3,1 2,1 2,2 1,2 2,2 3,2 4,2 4,3"
    expect trail_of(tab, 1) == "2,1 3,1 3,2 3,3 4,3 3,3 3,2 2,2 1,2 2,2 3,2 3,1"
    expect cheap_marks(tab, 0) == ["1.5,2", "2.5,2"]
    expect cheap_marks(tab, 1) == ["2.5,2", "1.5,2", "2.5,2"]

    tab.type("Replay, move by move", "1")
    expect trail_of(tab, 0) == "0,2 1,2" and tab.count(css(".trail")) == 1
  })
}

test "the results have each runner's route" {
  play(() => {
    (runners, id) = crossing(["Ann", "Bo"])
    start_crossing(runners, id)
    run_steps(runners, id, crossing_steps)
    expect results_on(runners[0].open_tab("/races/{id}"))
      == ["Bo 3-2-1 from C2, 1, 43 s, 11, 3", "Ann 1-2-3 from A3, 2, 47 s, 11, 2"]
  })
}

test "on a phone, six runners' results take a short row each, and no place sorts last" {
  play(() => {
    (runners, id) = crossing(["Ann", "Bo"])
    for _ in 0..4 { runners[0].send(Server.lobby.add_bee(id)) }
    start_crossing(runners, id)
    all_drop_out(runners, id)
    tab = runners[0].open_tab("/races/{id}")
    tab.resize(360, 640)
    table = tab.bounding_box(css("table"))
    expect table.height < 400.0 and table.x + table.width <= 360.0
    tab.click("Place")
    expect places_in_results(tab).map(place => place == "–")
      == [false, false, false, false, true, true]
  })
}
