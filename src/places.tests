// Places that are given while others are still running. Every figure here was worked out by hand.
import test_tabs { css }
import server/scenarios { wait }
import ./main { play }
import ./moves { run_steps, started_sprint }

with scenarios, test_tabs

test "a finisher who can't be caught has won, while the other runs on" {
  play(() => {
    (runners, id) = started_sprint(["Ann", "Bo"])
    run_steps(runners, id, "B1 B1 B2 C1 B3 D1")
    tabs = runners.map(runner => runner.open_tab("/races/{id}"))
    for tab in tabs {
      expect tab.texts(css(".verdict")) == ["Bo wins in 15 s"]
      expect tab.texts(css(".turn-order small")) == ["B2 to B3 in 5 s", "Finished in 1st place"]
    }

    expect tabs[0].is_visible("Your move at 15 s. Head for checkpoint 2.")
    run_steps(runners, id, "B2 C2 C1 D1")
    wait(2s)
    expect tabs[0].texts(css(".verdict")) == ["Bo wins in 15 s"]
    expect tabs[0].texts(css("tbody th, tbody td")).chunks(5).map(row => row.join(", "))
      == ["Bo, 1, 15 s, 3, 0", "Ann, 2, 35 s, 7, 0"]
  })
}
