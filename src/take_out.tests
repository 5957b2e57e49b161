// Taking a runner out of a race.
import test_tabs { css }
import server/scenarios { wait }
import ./main { play }
import ./moves { game_of, run_steps, started_sprint }

with scenarios, test_tabs

test "the host can't take out a rival who is a step from a tie, with or without bees" {
  play(() => {
    bees = each(0, 4)
    (runners, id) = started_sprint(["Ann", "Bo"], bees: bees)
    run_steps(runners, id, "B1 B1 C1 C1 D1")
    steps_seen = game_of(runners[0], id).steps.size
    expect runners[0].send(Server.moves.take_out(id, 1, steps_seen)) fails e
      and e.kind is :forbidden

    tab = runners[0].open_tab("/races/{id}")
    expect not tab.is_visible("Stop waiting") and tab.count(css(".verdict")) == 0
    expect tab.is_visible("Waiting for Bo, at 10 s.")
    run_steps(runners, id, "D1")
    wait(2s)
    winners = if bees == 0 { "" } else { " and Bumble and Clover and Nectar and Pollen" }
    expect tab.texts(css(".verdict")) == ["Ann and Bo{winners} share the win in 15 s"]
  })
}
