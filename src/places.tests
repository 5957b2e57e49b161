// Places that are given while others are still running. Every figure here was worked out by hand.
import test_tabs { css, in_row }
import server/scenarios { day, wait }
import ./helpers/reading { results_on }
import ./helpers/requests { game_of, run_steps }
import ./helpers/setups { started_sprint }
import ./main { play }
import ./moves

with scenarios, test_tabs

test "a finisher who can't be caught has won, while the other runs on" {
  play(() => {
    (runners, id) = started_sprint(["Ann", "Bo"])
    run_steps(runners, id, "B1 B1 B2 C1 B3 D1")
    tabs = runners.map(runner => runner.open_tab("/races/{id}"))
    for tab in tabs {
      expect tab.texts(css(".verdict")) == ["Bo wins in 15 s"]
      expect tab.texts(css(".turn-order small")) == ["B2 to B3 in 5 s", "Finished in 1st place"]
    }

    expect tabs[0].is_visible("Your move at 15 s. Head for checkpoint 2.")
    run_steps(runners, id, "B2 C2 C1 D1")
    wait(2s)
    expect tabs[0].texts(css(".verdict")) == ["Bo wins in 15 s"]
    expect results_on(tabs[0]) == ["Bo, 1, 15 s, 3, 0", "Ann, 2, 35 s, 7, 0"]
  })
}

test "each place is shown once it's safe, and not a second before" {
  play(() => {
    (runners, id) = started_sprint(["Ann", "Bo", "Cy", "Di"])
    tab = runners[3].open_tab("/races/{id}")

    // Ann and Bo finish in 15 s. Cy goes back through a tunnel, and Di is at 10 s.
    run_steps(runners, id, "B1 B1 A2 A2 C1 C1 A1 A3 B1 C1 D1 D1")
    wait(2s)
    expect tab.texts(css(".clock")) == ["10 s", "12 s", "15 s", "15 s"]
    run_steps(runners, id, "A4")
    wait(2s)
    expect tab.count(css(".verdict")) == 0
    expect tab.texts(css(".turn-order small"))[2..] == ["Finished", "Finished"]

    // Cy's 17 s could still be beaten by Di, at 15 s.
    run_steps(runners, id, "D1")
    wait(2s)
    expect tab.texts(css(".verdict")) == ["Ann and Bo share the win in 15 s"]
    expect tab.texts(css(".turn-order small"))[1..]
      == ["Finished in 1st place", "Finished in 1st place", "Finished"]
    run_steps(runners, id, "A5")
    wait(2s)
    expect tab.texts(css(".turn-order small"))[3] == "Finished in 3rd place"
    expect tab.is_visible("Your move at 20 s. Head for checkpoint 1.")
  })
}

test "three share the win, and the next is fourth, while a fifth runs on" {
  play(() => {
    (runners, id) = started_sprint(["Ann", "Bo", "Cy", "Di", "Ed"])
    run_steps(runners, id, "B1 B1 B1 A2 A2 C1 C1 C1 A1 A3 B1 C1 D1 D1 D1 A4 D1 A5")
    tab = runners[3].open_tab("/races/{id}")
    expect tab.texts(css(".verdict")) == ["Ann and Bo and Cy share the win in 15 s"]
    expect tab.texts(css(".banner")) == ["Waiting for Ed, at 20 s."]
    expect tab.texts(in_row("Di (you)", css("small, .clock"))) == ["Finished in 4th place", "17 s"]
  })
}

test "real waiting time changes no turn, time or place" {
  play(() => {
    (runners, id) = started_sprint(["Ann", "Bo", "Cy"])
    run_steps(runners, id, each("B1 B1 B1 C1 C1 C1 D1", "B1 B1 B1 B2 C1 B2 B3 D1 B3"))
    turn = game_of(runners[0], id).turn() else never
    runners[2].send(Server.moves.take_out(id, turn, game_of(runners[0], id).steps.size))
    tab = runners[0].open_tab("/races/{id}")
    shown = tab.screen()
    tab.close()  // Left open, it would make more requests in this wait than a test allows.
    wait(day * 10)
    expect runners[0].open_tab("/races/{id}").screen() == shown
  })
}
