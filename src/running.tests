// The screen of a race that's under way. Every figure here was worked out by hand.
import test_tabs { css, role }
import server/scenarios { wait }
import ./helpers/reading { drawn_on, results_on }
import ./helpers/requests { game_of, run_steps, start_race, times_in }
import ./helpers/setups { derby, derby_with, started_derby, started_sprint }
import ./main { play }
import ./moves
import ./races

with scenarios, test_tabs

test "each runner sees the turn order, the tunnels, and what they would pay" {
  play(() => {
    (ann, bo, id) = started_derby()
    run_steps([ann, bo], id, "B7 A6 C7 A7")
    (hers, his) = (ann.open_tab("/races/{id}"), bo.open_tab("/races/{id}"))
    expect his.is_visible("Your move at 6 s. Head for checkpoint 1.")
    expect his.texts(css(".turn-order .runner-name")) == ["Bo (you)", "Ann"]
    expect his.texts(css(".turn-order .clock")) == ["6 s", "10 s"]
    expect his.texts(css(".turn-order small")) == ["A6 to A7 in 1 s", "B7 to C7 in 5 s"]
    expect his.is_visible(role(:img, "Ann on C7")) and his.is_visible(role(:img, "Bo on A7"))
    expect his.texts(css(".step")) == ["+5", "+1"] and his.texts(css(".step.cheap")) == ["+1"]
    expect his.texts(css(".tunnel-list strong")) == ["A7", "B7", "A6"]
    expect his.texts(css(".tunnel-list div"))
      == ["Ann's, through 8 s", "Ann's, through 13 s", "Yours, through 13 s"]
    expect his.texts(css(".tunnel-list .badge"))
      == ["Cheap for you", "Cheap for you", "Not for you"]
    expect his.texts(css(".tunnel-list .success")) == ["Cheap for you", "Cheap for you"]
    expect his.is_visible("7 × 7 grid, checkpoints in order")
    expect his.texts(css(".deadline.cheap")) == ["8", "13"]

    // Bo's tunnel on A7 will have shut by Ann's turn, at 10 s.
    expect hers.is_visible("Waiting for Bo, at 6 s.") and hers.count(css(".step")) == 0
    expect hers.texts(css(".tunnel-list .badge")) == ["Not for you", "Not for you", "Cheap for you"]
    expect hers.attribute(css("g.cheap circle"), "cx") == "0"
      and hers.attribute(css("g.cheap circle"), "cy") == "5"
  })
}

test "no tunnel is open before the first step, and dropping out opens none" {
  play(() => {
    (runners, id) = started_sprint(["Ann", "Bo"])
    tab = runners[1].open_tab("/races/{id}")
    expect tab.is_visible(
      "None are open. Each square that a runner leaves stays open for 8 game seconds."
    )

    run_steps(runners, id, "B1")
    runners[0].send(Server.moves.drop_out(id))
    wait(2s)
    expect tab.texts(css(".tunnel-list strong, .tunnel-list div")) == ["A1", "Ann's, through 8 s"]
    tab.click("Step to B1, 5 s")
    expect times_in(runners[1], id) == [5, 5]
  })
}

// U+202E has a browser write the rest of the line from right to left, so that 13 would read as 31.
test "a rival's name can't turn a tunnel's deadline around" {
  play(() => {
    (ann, mal, id) = derby_with("Mal\u{202e}")
    start_race(ann, id)
    run_steps([ann, mal], id, "B7 A6 C7 A5")
    expect ann.open_tab("/races/{id}").texts(css(".tunnel-list div"))
      == ["Yours, through 13 s", "Mal's, through 13 s"]
  })
}

test "a runner who has finished or dropped out is off the board, and after the others" {
  play(() => {
    (runners, id) = started_sprint(["Ann", "Bo", "Cy"])
    runners[0].send(Server.moves.drop_out(id))
    run_steps(runners, id, "B1 A2 C1 A3 D1")
    tab = runners[1].open_tab("/races/{id}")
    expect tab.count(css(".piece")) == 1 and drawn_on(tab, ".seat-2") == "A3"
    expect tab.texts(css(".turn-order .runner-name")) == ["Cy", "Bo (you)", "Ann"]
    expect tab.texts(css(".turn-order small")) == ["A2 to A3 in 5 s", "Finished", "Dropped out"]
    expect tab.count(role(:img, "3 of 3 checkpoints")) == 1
    expect not tab.is_visible("Drop out") and not tab.is_visible("Stop waiting")
    expect tab.count(css(".verdict")) == 0
  })
}

test "each arrow key steps its own way, and does nothing at the edge" {
  play(() => {
    (runners, id) = started_sprint(["Ann", "Bo"])
    runners[1].send(Server.moves.drop_out(id))
    run_steps(runners, id, "A2 A3 B3 C3")
    tab = runners[0].open_tab("/races/{id}")
    (key, path) = each(
      ("up", ["C2", "C1", "C1"]),
      ("right", ["D3", "E3", "E3"]),
      ("down", ["C4", "C5", "C5"]),
      ("left", ["B3", "A3", "A3"]),
    )
    for label in path {
      tab.press(key)
      wait(2s)
      expect drawn_on(tab, ".piece") == label
    }

    expect times_in(runners[0], id) == [30, 0] and not tab.has_text(css("body"), "one square")
  })
}

test "the arrow keys still work after saying no to dropping out" {
  play(() => {
    (ann, _, id) = started_derby()
    tab = ann.open_tab("/races/{id}")
    for target in ["Drop out", "Keep running"] { tab.click(target) }
    tab.press("right")
    wait(2s)
    expect times_in(ann, id) == [5, 0]
  })
}

test "the arrow keys work whichever of the race's buttons had the focus" {
  play(() => {
    (runners, id) = started_sprint(["Ann", "Bo", "Cy"])
    tab = runners[0].open_tab("/races/{id}")

    // The buttons come and go with the turn, so the focus is put there on hers or on Bo's.
    made = each(0, 1)
    if made == 1 { run_steps(runners, id, "B1") }
    wait(2s)
    buttons = [
      "How to play",
      "Drop out",
      if made == 0 { "Step to A2, 5 s" } else { "Stop waiting" },
    ]
    expect tab.count(css("main button")) == 4 - made
    tab.focus(buttons[each(0, 1, 2)])
    run_steps(runners, id, if made == 0 { "B1 A2 A2" } else { "A2 A2" })
    wait(2s)
    tab.press("right")
    wait(2s)
    expect times_in(runners[0], id) == [10, 5, 5]
  })
}

test "on a phone, a race opens with the banner in sight" {
  play(() => {
    (ann, _, id) = started_derby()
    tab = ann.open_tab("/")
    tab.resize(390, 664)
    tab.click("Derby")
    expect tab.address() == "/races/{id}"
    bar = tab.bounding_box(css(".shell > header"))
    expect tab.bounding_box(css(".banner")).y >= bar.y + bar.height
  })
}

test "a long name doesn't push the banner off a phone's screen" {
  play(() => {
    (ann, friend, id) = derby_with("W".repeat(30))
    start_race(ann, id)
    run_steps([ann, friend], id, "B7")
    tab = ann.open_tab("/races/{id}")
    tab.resize(360, 640)
    expect not tab.overflows_horizontally(css(".banner"))
  })
}

test "a tab in the background says when it's your move" {
  play(() => {
    (ann, bo, id) = started_derby()
    tab = bo.open_tab("/races/{id}")
    tab.hide()
    run_steps([ann, bo], id, "B7")
    wait(1m)
    expect tab.title() == "Your move: Derby"
  })
}

test "the title asks for a move just when it's due, whenever the tab was hidden" {
  play(() => {
    (ann, bo, id) = derby()
    tab = bo.open_tab("/races/{id}")
    hidden_from = each(0..=5)
    for stage, is_due in [false, true, false, true, false] {
      if stage == hidden_from { tab.hide() }
      match stage {
        0 => start_race(ann, id)
        1 => run_steps([ann, bo], id, "B7")
        2 => run_steps([ann, bo], id, "A6")
        3 => ann.send(Server.moves.drop_out(id))
        else => bo.send(Server.moves.drop_out(id))
      }

      wait(15s)
      expect tab.title() == if is_due { "Your move: Derby" } else { "Derby" }
    }
  })
}

test "in any order, the banner offers each checkpoint that's left" {
  play(() => {
    (runners, id) = started_sprint(["Ann", "Bo"], :free)
    runners[1].send(Server.moves.drop_out(id))
    tab = runners[0].open_tab("/races/{id}")
    expect tab.texts(css(".banner")) == ["Your move at 0 s. Head for checkpoint 1 or 2 or 3."]
    run_steps(runners, id, "A2 B2 C2 C1")
    wait(2s)
    expect tab.texts(css(".banner")) == ["Your move at 20 s. Head for checkpoint 1 or 3."]
    expect tab.texts(css(".reached")) == ["2"]
    run_steps(runners, id, "D1")
    wait(2s)
    expect tab.texts(css(".banner")) == ["Your move at 25 s. Head for checkpoint 1."]
  })
}

test "a step that arrives after the race has moved on is refused" {
  play(() => {
    (ann, bo, id) = started_derby()
    run_steps([ann, bo], id, "B7 A6 C7 A7")
    tab = bo.open_tab("/races/{id}")
    tab.set_network(:late_request(5s))
    tab.click("Step to B7, 1 s")

    // From another device, Bo makes two steps that leave him on A7 with the turn again.
    run_steps([ann, bo], id, "B7 A7")
    wait(45s)
    expect times_in(ann, id) == [10, 8]
  })
}

test "runners step by pressing a square or an arrow key" {
  play(() => {
    (ann, bo, id) = started_derby()
    (hers, his) = (ann.open_tab("/races/{id}"), bo.open_tab("/races/{id}"))
    his.press("right")
    hers.click("Step to B7, 5 s")
    wait(2s)
    his.press("down")
    his.press("up")
    wait(2s)
    expect hers.is_visible(role(:img, "Bo on A6")) and times_in(ann, id) == [5, 5]
  })
}

test "a step is made once, whatever the network does" {
  play(() => {
    (ann, bo, id) = started_derby()
    run_steps([ann, bo], id, "B7 A6 C7")
    tab = bo.open_tab("/races/{id}")
    tab.set_network(each(:lost_request(1), :lost_reply(1), :repeat(5s)))
    tab.click("Step to A7, 1 s")
    wait(45s)
    expect tab.texts(css(".clock")) == ["6 s", "10 s"] and not tab.has_text(css("body"), "moved on")
  })
}

test "a checkpoint that's reached is ticked off" {
  play(() => {
    (ann, bo, id) = started_derby()
    his = bo.open_tab("/races/{id}")
    his.click("Drop out")
    his.click("Give up")
    run_steps([ann, bo], id, "B7 C7 D7 E7 E6 E5 E4 E3")
    hers = ann.open_tab("/races/{id}")
    expect hers.is_visible("Your move at 40 s. Head for checkpoint 2.")
    expect hers.texts(css(".reached")) == ["1"] and hers.is_visible("Dropped out")
  })
}

test "a second ask takes a runner out, unless they move while the question is open" {
  play(() => {
    (runners, id) = started_sprint(["Ann", "Bo", "Cy"])
    runners[2].send(Server.moves.take_out(id, 0, 0))
    tab = runners[1].open_tab("/races/{id}")
    tab.click("Stop waiting")
    is_back = each(false, true)
    if is_back { run_steps(runners, id, "B1 B1 B1") }
    wait(2s)
    tab.click("Ask")
    shown = runners[0].send(Server.races.one(id))
    expect game_of(runners[0], id).runners[0].is_running() == is_back and shown.asks.is_empty()
    expect tab.has_text(css("body"), if is_back { "moved on" } else { "Taken out" })
  })
}

test "saying no to either question leaves everyone in the race" {
  play(() => {
    (runners, id) = started_sprint(["Ann", "Bo", "Cy"])
    runners[2].send(Server.moves.take_out(id, 0, 0))
    tab = runners[1].open_tab("/races/{id}")
    for target in ["Drop out", "Keep running", "Stop waiting", "Keep waiting"] { tab.click(target) }
    expect game_of(runners[0], id).runners.all(it => it.is_running())
  })
}

test "the results name the winner, and the replay goes back through the race" {
  play(() => {
    (ann, bo, id) = started_derby()
    run_steps([ann, bo], id, "B7 A6 C7 A7 B7")
    ann.send(Server.moves.drop_out(id))
    run_steps([ann, bo], id, "C7 D7 E7 E6 E5 E4 E3 D3 C3 B3 B4 C4 D4 E4 F4 F5 F6")
    tab = ann.open_tab("/races/{id}")
    expect tab.is_visible("Bo wins in 92 s")
    expect results_on(tab) == ["Bo, 1, 92 s, 20, 2", "Ann, –, Dropped out, 2, 0"]
    tab.type("Replay, move by move", "4")
    expect tab.texts(css(".clock")) == ["6 s", "10 s"]
  })
}
