// The screen of a race that's under way. Every figure here was worked out by hand.
import test_tabs { css, role }
import server/scenarios { wait }
import ./main { play }
import ./moves { game_of, run_steps, started_derby, times_in }

with scenarios, test_tabs

test "each runner sees the turn order, the tunnels, and what they would pay" {
  play(() => {
    (ann, bo, id) = started_derby()
    run_steps([ann, bo], id, "B7 A6 C7 A7")
    (hers, his) = (ann.open_tab("/races/{id}"), bo.open_tab("/races/{id}"))
    expect his.is_visible("Your move at 6 s. Head for checkpoint 1.")
    expect his.texts(css(".turn-order .runner-name")) == ["Bo (you)", "Ann"]
    expect his.texts(css(".turn-order .clock")) == ["6 s", "10 s"]
    expect his.texts(css(".turn-order small")) == ["A6 to A7 in 1 s", "B7 to C7 in 5 s"]
    expect his.is_visible(role(:img, "Ann on C7")) and his.is_visible(role(:img, "Bo on A7"))
    expect his.texts(css(".step")) == ["+5", "+1"]
    expect his.texts(css(".tunnel-list strong")) == ["A7", "B7", "A6"]
    expect his.texts(css(".tunnel-list div"))
      == ["Ann's, through 8 s", "Ann's, through 13 s", "Yours, through 13 s"]
    expect his.texts(css(".tunnel-list .badge"))
      == ["Cheap for you", "Cheap for you", "Not for you"]
    expect his.texts(css(".deadline.cheap")) == ["8", "13"]

    // Bo's tunnel on A7 will have shut by Ann's turn, at 10 s.
    expect hers.is_visible("Waiting for Bo, at 6 s.") and hers.count(css(".step")) == 0
    expect hers.texts(css(".tunnel-list .badge")) == ["Not for you", "Not for you", "Cheap for you"]
    expect hers.attribute(css("g.cheap circle"), "cx") == "0"
      and hers.attribute(css("g.cheap circle"), "cy") == "5"
  })
}

test "runners step by pressing a square or an arrow key" {
  play(() => {
    (ann, bo, id) = started_derby()
    (hers, his) = (ann.open_tab("/races/{id}"), bo.open_tab("/races/{id}"))
    his.press("right")
    hers.click("Step to B7, 5 s")
    wait(2s)
    his.press("down")
    his.press("up")
    wait(2s)
    expect hers.is_visible(role(:img, "Bo on A6")) and times_in(ann, id) == [5, 5]
  })
}

test "a step is made once, whatever the network does" {
  play(() => {
    (ann, bo, id) = started_derby()
    run_steps([ann, bo], id, "B7 A6 C7")
    tab = bo.open_tab("/races/{id}")
    tab.set_network(each(:lost_request(1), :lost_reply(1), :repeat(5s)))
    tab.click("Step to A7, 1 s")
    wait(45s)
    expect tab.texts(css(".clock")) == ["6 s", "10 s"] and not tab.has_text(css("body"), "moved on")
  })
}

test "a checkpoint that's reached is ticked off" {
  play(() => {
    (ann, bo, id) = started_derby()
    his = bo.open_tab("/races/{id}")
    his.click("Drop out")
    his.click("Give up")
    run_steps([ann, bo], id, "B7 C7 D7 E7 E6 E5 E4 E3")
    hers = ann.open_tab("/races/{id}")
    expect hers.is_visible("Your move at 40 s. Head for checkpoint 2.")
    expect hers.texts(css(".reached")) == ["1"] and hers.is_visible("Dropped out")
  })
}

test "the host takes out a runner, unless they move while the question is open" {
  play(() => {
    (ann, bo, id) = started_derby()
    run_steps([ann, bo], id, "B7 A6 C7")
    tab = ann.open_tab("/races/{id}")
    tab.click("Stop waiting")
    is_back = each(false, true)
    if is_back { run_steps([ann, bo], id, "A7") }
    wait(2s)
    tab.click("Take them out")
    expect game_of(ann, id).runners[1].is_running() == is_back
    expect tab.has_text(css("body"), if is_back { "moved on" } else { "Taken out by the host" })
  })
}

test "the results name the winner, and the replay goes back through the race" {
  play(() => {
    (ann, bo, id) = started_derby()
    run_steps([ann, bo], id, "B7 A6 C7 A7 B7")
    ann.send(Server.moves.drop_out(id))
    run_steps([ann, bo], id, "C7 D7 E7 E6 E5 E4 E3 D3 C3 B3 B4 C4 D4 E4 F4 F5 F6")
    tab = ann.open_tab("/races/{id}")
    expect tab.is_visible("Bo wins in 92 s")
    expect tab.texts(css("tbody td, tbody th"))
      == ["Bo", "1", "92 s", "20", "2", "Ann", "None", "Dropped out", "2", "0"]
    tab.type("Replay, move by move", "4")
    expect tab.texts(css(".clock")) == ["6 s", "10 s"]
  })
}
