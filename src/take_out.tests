// Taking a runner out of a race.
import tasks
import test_tabs { css }
import server/scenarios { TestClient, kill, start, wait }
import ../share/square { square }
import ./helpers/requests { game_of, run_steps }
import ./helpers/setups { derby, started_sprint }
import ./main { play }
import ./moves
import ./races

with scenarios, test_tabs

// From a screen that's up to date.
fn ask(runner: TestClient, id: Str, seat: Int) {
  runner.send(Server.moves.take_out(id, seat, game_of(runner, id).steps.size))
}

fn asks_in(runner: TestClient, id: Str) -> List<Int> { runner.send(Server.races.one(id)).asks }

test "the host can't take out a rival who is a step from a tie, with or without bees" {
  play(() => {
    bees = each(0, 4)
    (runners, id) = started_sprint(["Ann", "Bo"], bees: bees)
    run_steps(runners, id, "B1 B1 C1 C1 D1")
    expect ask(runners[0], id, 1) fails e and e.kind is :forbidden

    tab = runners[0].open_tab("/races/{id}")
    expect not tab.is_visible("Stop waiting") and tab.count(css(".verdict")) == 0
    expect tab.is_visible("Waiting for Bo, at 10 s.")
    run_steps(runners, id, "D1")
    wait(2s)
    winners = if bees == 0 { "" } else { " and Bumble and Clover and Nectar and Pollen" }
    expect tab.texts(css(".verdict")) == ["Ann and Bo{winners} share the win in 15 s"]
  })
}

test "two people take the host out, and an ask counts once and outlasts a restart" {
  play(() => {
    (runners, id) = started_sprint(["Ann", "Bo", "Cy"])
    tabs = runners.map(runner => runner.open_tab("/races/{id}"))
    expect tabs.map(tab => tab.is_visible("Stop waiting")) == [false, true, true]
    for round in 0..3 {
      if round < 2 {
        for target in ["Stop waiting", "Ask"] { tabs[1].click(target) }
      } else {
        kill()
        start([])
        for tab in tabs { tab.reload() }
      }

      wait(2s)
      for tab in tabs {
        expect tab.texts(css(".asks")) == ["Bo has asked to take Ann out. It takes 2 people."]
      }
    }

    for target in ["Stop waiting", "Ask"] { tabs[2].click(target) }
    wait(2s)
    expect tabs[1].is_visible("Your move at 0 s. Head for checkpoint 1.")
    for tab in tabs {
      expect tab.texts(css(".turn-order small")) == ["At the start", "At the start", "Taken out"]
      expect tab.count(css(".asks")) == 0 and not tab.is_visible("Stop waiting")
    }

    for seat in [0, 2] {
      expect ask(runners[seat], id, 1) fails e and e.kind is :forbidden
    }

    run_steps(runners, id, "B1")
    for seat in [0, 1] {
      expect ask(runners[seat], id, 2) fails e and e.kind is :forbidden
    }
  })
}

test "a step clears the asks" {
  play(() => {
    (runners, id) = started_sprint(["Ann", "Bo", "Cy"])
    ask(runners[1], id, 0)
    run_steps(runners, id, "B1 B1 B1")
    ask(runners[2], id, 0)
    expect runners[0].open_tab("/races/{id}").texts(css(".asks"))
      == ["Cy has asked to take Ann out. It takes 2 people."]
    expect game_of(runners[0], id).turn() == 0
  })
}

test "it takes three of four, and then two of three once a drop-out has cleared the asks" {
  play(() => {
    (runners, id) = started_sprint(["Ann", "Bo", "Cy", "Di", "Ed"])
    for seat in [1, 2] { ask(runners[seat], id, 0) }
    expect runners[3].open_tab("/races/{id}").texts(css(".asks"))
      == ["Bo and Cy have asked to take Ann out. It takes 3 people."]
    runners[4].send(Server.moves.drop_out(id))
    expect asks_in(runners[0], id).is_empty() and game_of(runners[0], id).turn() == 0
    for seat in [1, 2] { ask(runners[seat], id, 0) }
    expect game_of(runners[0], id).runners[0].status is :taken_out
  })
}

test "an ask doesn't move the squares that its runner is choosing from" {
  play(() => {
    (runners, id) = started_sprint(["Ann", "Bo", "Cy"])
    tab = runners[0].open_tab("/races/{id}")
    tab.resize(each(360, 1280), 700)
    top = tab.bounding_box(css(".board")).y
    ask(runners[1], id, 0)
    wait(2s)
    expect tab.count(css(".asks")) == 1 and tab.bounding_box(css(".board")).y == top
  })
}

test "those who have finished can take out the last runner" {
  play(() => {
    (runners, id) = started_sprint(["Ann", "Bo", "Cy"])
    run_steps(runners, id, "B1 B1 B1 C1 C1 C1 D1 D1")
    for seat in [0, 1] { ask(runners[seat], id, 2) }
    expect game_of(runners[0], id).is_over()
  })
}

test "an ask is refused before the start, out of turn, from a stranger, or from an old screen" {
  play(() => {
    (_, bo, unstarted) = derby()
    expect ask(bo, unstarted, 0) fails e and e.message == "The race hasn't started yet."
    (runners, id) = started_sprint(["Cy", "Di", "Ed"])
    expect bo.send(Server.moves.take_out(id, 0, 0)) fails e and e.kind is :not_found
    expect ask(runners[0], id, 0) fails e and e.kind is :forbidden
    for seat in [-1, 1, 3] {
      expect ask(runners[2], id, seat) fails e and e.message.contains("turn")
    }

    run_steps(runners, id, "B1")
    expect runners[0].send(Server.moves.take_out(id, 1, 0)) fails e
      and e.message.contains("moved on")
    expect asks_in(runners[0], id).is_empty()
  })
}

test "of asks that are sent at once, two take the runner out, and the last is refused" {
  play(() => {
    (runners, id) = started_sprint(["Ann", "Bo", "Cy", "Di"])
    replies = tasks.map_index(3, i => runners[i + 1].post_call(Server.moves.take_out(id, 0, 0)))
    expect replies.count(it => it.status() == 200) == 2 and asks_in(runners[0], id).is_empty()
    expect game_of(runners[0], id).runners.map(it => it.is_running()) == [false, true, true, true]
  })
}

test "when a step and the deciding ask are sent at once, just one of them counts" {
  play(() => {
    (runners, id) = started_sprint(["Ann", "Bo", "Cy"])
    ask(runners[1], id, 0)
    racing = [
      runners[0].new_call(Server.moves.step(id, square("B1"), 0)),
      runners[2].new_call(Server.moves.take_out(id, 0, 0)),
    ]
    are_made = simulate(only: [], () => tasks.map_index(2, i => racing[i].send().status() == 200))
    game = game_of(runners[0], id)
    expect are_made[0] != are_made[1] and asks_in(runners[0], id).is_empty()
    expect are_made == [game.steps.size == 1, game.runners[0].status is :taken_out]
  })
}

type Person = ann | bo | cy | di | ed
type Deed = asks(Person) | drops_out(Person) | steps | waits
type Deeds = List<Deed> where it.size <= 16

// Nobody finishes here, since each step goes back and forth in the first column.
test "the server agrees with a plain count of hands" (deeds: Deeds) {
  set_time_limit(2m)
  play(() => {
    (runners, id) = started_sprint(["Ann", "Bo", "Cy", "Di", "Ed"])
    var running: List<Int> = [0, 1, 2, 3, 4], hands = List<Int>()
    for deed in deeds {
      game = game_of(runners[0], id)
      turn = game.turn() else break
      match deed {
        :asks(person) => {
          seat = Int(person)
          if seat == turn or not running.has(seat) or running.size < 3 {
            expect ask(runners[seat], id, turn) fails e and e.kind is :forbidden
            continue
          }

          ask(runners[seat], id, turn)
          if not hands.has(seat) { hands.push(seat) }
          if hands.size > running.size - 1 - hands.size {
            running.retain(other => other != turn)
            hands.clear()
          }
        }
        :drops_out(person) => if running.has(Int(person)) {
          runners[Int(person)].send(Server.moves.drop_out(id))
          running.retain(other => other != Int(person))
          hands.clear()
        }
        :steps => {
          run_steps(runners, id, if game.runners[turn].square.row == 0 { "A2" } else { "A1" })
          hands.clear()
        }
        :waits => wait(2h)
      }

      after = game_of(runners[0], id)
      expect [0, 1, 2, 3, 4].filter(seat => after.runners[seat].is_running()) == running
      expect asks_in(runners[0], id) == hands
    }
  })
}
