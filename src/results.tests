// The screen of a race that's over. Every figure here was worked out by hand.
import test_tabs { css }
import server/scenarios
import ./main { play }
import ./moves { run_steps, started_sprint }
import ./running { drawn_on }

with scenarios, test_tabs

const cells = "tbody th, tbody td"

test "runners who tie share the win, and the next is third" {
  play(() => {
    (runners, id) = started_sprint(["Ann", "Bo", "Cy"])
    run_steps(runners, id, "A2 B1 B1 A1 C1 C1 B1 C1 D1 D1 D1")
    tab = runners[0].open_tab("/races/{id}")
    expect tab.texts(css(".verdict")) == ["Bo and Cy share the win in 15 s"]
    expect tab.texts(css(cells)).chunks(5).map(row => row.join(", "))
      == ["Bo, 1, 15 s, 3, 0", "Cy, 1, 15 s, 3, 0", "Ann, 3, 17 s, 5, 2"]
  })
}

test "if nobody finishes, nobody wins, and the table says what stopped each" {
  play(() => {
    (runners, id) = started_sprint(["Ann", "Bo", "Cy"])
    run_steps(runners, id, "A2")
    for seat in [0, 2] { runners[seat].send(Server.moves.take_out(id, 1, 1)) }
    runners[2].send(Server.moves.drop_out(id))
    run_steps(runners, id, "A3 A2 ".repeat(59) + "A3")
    tab = runners[0].open_tab("/races/{id}")
    expect tab.texts(css(".verdict")) == ["Nobody finished. The honey wins."]
    expect tab.texts(css(cells)).chunks(5).map(row => row.join(", ")) == [
      "Bo, None, Taken out, 0, 0",
      "Cy, None, Dropped out, 0, 0",
      "Ann, None, Stuck when the honey set, 120, 0",
    ]
  })
}

test "the replay puts each runner where they were after that move" {
  play(() => {
    (runners, id) = started_sprint(["Ann", "Bo"])
    run_steps(runners, id, "B1 A2 C1 A1 B1 C1 D1 D1")
    tab = runners[0].open_tab("/races/{id}")
    expect tab.texts(css(".verdict")) == ["Ann wins in 15 s"]
    expect tab.attribute("Replay, move by move", "max") == "8"
    for (move, hers, his) in [(0, "A1", "A1"), (1, "B1", "A1"), (5, "C1", "B1"), (2, "B1", "A2")] {
      tab.type("Replay, move by move", "{move}")
      expect drawn_on(tab, ".seat-0") == hers and drawn_on(tab, ".seat-1") == his
    }

    tab.type("Replay, move by move", "8")
    expect tab.texts(css(".clock")) == ["15 s", "17 s"] and tab.count(css(".piece")) == 0
  })
}
