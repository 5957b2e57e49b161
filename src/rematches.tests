// Racing again: who gets which seat, and then the button for it.
import tasks
import test_tabs { BrowserTab, css }
import server/scenarios { kill, start, stored_rows, wait }
import ../share/course { Marker, usual_course }
import ../share/seats { Player }
import ../share/square { square }
import ./helpers/accounts { joined, signed_in }
import ./helpers/reading { race_on, results_on }
import ./helpers/requests {
  again, all_drop_out, code_of, game_of, host_many, lineup_of, lobby_of, names_in, run_steps,
  start_race, too_many,
}
import ./helpers/setups {
  crossing, crossing_steps, derby, derby_with, ended_sprint, start_crossing, started_sprint,
}
import ./invitations
import ./lobby
import ./main { play }
import ./moves
import ./races

with scenarios

test "a rematch has the old course, and seats its host, the bees in their order, and the rest" {
  play(() => {
    (ann, bo, id) = derby()
    ann.send(Server.lobby.set_grid(id, :pot))
    ann.send(Server.lobby.set_order(id, :free))
    for at, label in ["A1", "C3", "E5", "G7"] {
      ann.send(Server.lobby.place_marker(id, Marker.all[at], square(label)))
    }

    // The bees aren't in the order that they were added in.
    for _ in 0..2 { ann.send(Server.lobby.add_bee(id)) }
    people = lineup_of(ann, id).players[..2].list()
    ann.send(Server.lobby.order_seats(id, [Player.bee("Clover")] + people + [:bee("Bumble")]))
    start_race(ann, id)
    all_drop_out([ann, bo], id)
    old_row = stored_rows("races")[0].value

    rematch = again(bo, id)
    expect again(ann, id) == rematch and rematch != id
    expect names_in(ann, rematch) == ["Bo", "Clover", "Bumble", "Ann"]
    course = lineup_of(ann, rematch).course
    expect course.grid is :pot and course.order is :free
    expect Marker.all.map(it => course.square_of(it).label()).join(" ") == "A1 C3 E5 G7"
    expect start_race(ann, rematch) fails e and e.message == "Only the host can do that."
    start_race(bo, rematch)
    expect stored_rows("races")[0].value == old_row
  })
}

test "people who press at the same moment get one rematch, which outlasts a restart" {
  play(() => {
    (runners, id) = ended_sprint(["Ann", "Bo", "Cy"])
    ids = simulate(only: [], () => tasks.map_index(6, at => again(runners[at % 3], id)))
    expect ids.all(it => it == ids[0]) and stored_rows("races").size == 2
    seats = names_in(runners[0], ids[0])
    expect seats.sorted() == ["Ann", "Bo", "Cy"]
    expect runners.count(it => it.send(Server.races.one(ids[0])).is_host) == 1
    kill()
    start([])
    expect again(runners[2], id) == ids[0] and names_in(runners[2], ids[0]) == seats
  })
}

test "a press that crosses a cancel ends with its sender hosting a rematch, or with none" {
  play(() => {
    (runners, id) = ended_sprint(["Ann", "Bo"])
    first = again(runners[0], id)
    racing = [
      runners[0].new_call(Server.lobby.cancel(first)),
      runners[1].new_call(Server.rematches.race_again(id)),
    ]
    replies = simulate(only: [], () => tasks.map_index(2, at => racing[at].send()))
    expect replies.all(it => it.status() == 200)
    was_first = replies[1].contains(first)
    expect stored_rows("races").size == if was_first { 1 } else { 2 }
    maker = runners[0].send(Server.races.one(id)).rematch_maker
    expect maker == if was_first { none } else { some(1) }
  })
}

test "a rematch that has started is only for those with a seat, even once it's over" {
  play(() => {
    (runners, id) = ended_sprint(["Ann", "Bo", "Cy"])
    rematch = again(runners[0], id)
    _ = again(runners[1], id)
    start_race(runners[0], rematch)
    for is_over in [false, true] {
      if is_over { all_drop_out(runners[..2], rematch) }
      expect again(runners[2], id) fails e and e.message == "That rematch has already started."
      expect again(runners[1], id) == rematch
    }

    third = again(runners[1], rematch)
    expect third != rematch and names_in(runners[1], third) == ["Bo"]
    expect again(runners[2], rematch) fails e and e.kind is :not_found
  })
}

test "a rematch that its code has filled is refused until a seat is free" {
  play(() => {
    ((runners, id), di) = (ended_sprint(["Ann", "Bo"], bees: 4), joined("Di"))
    rematch = again(runners[0], id)
    _ = di.send(Server.invitations.accept(code_of(runners[0], rematch)))
    expect again(runners[1], id) fails e and e.message == "That rematch is full."
    expect again(runners[0], id) == rematch
    expect again(di, id) fails e and e.kind is :not_found
    di.send(Server.lobby.leave(rematch))
    expect again(runners[1], id) == rematch
    expect names_in(runners[1], rematch) == ["Ann", "Bumble", "Clover", "Nectar", "Pollen", "Bo"]
  })
}

test "after a rematch is canceled, the next press makes one from the old race" {
  play(() => {
    (ann, bo, id) = derby()
    start_race(ann, id)
    all_drop_out([ann, bo], id)
    first = again(ann, id)
    _ = again(bo, id)
    ann.send(Server.lobby.set_grid(first, :barrel))
    ann.send(Server.lobby.cancel(first))
    second = bo.send(Server.races.one(again(bo, id)))
    expect second.id != first and second.is_host and second.course == usual_course(:jar)
    expect names_in(bo, second.id) == ["Bo"]
  })
}

test "racing again is refused until the race is over, and to anyone who didn't run" {
  play(() => {
    (ann, bo, lobby_id) = derby()
    expect again(ann, lobby_id) fails e and e.message == "That race isn't over yet."
    bo.send(Server.lobby.leave(lobby_id))
    expect again(bo, lobby_id) fails e and e.kind is :not_found

    (runners, id) = started_sprint(["Cy", "Ed"])
    run_steps(runners, id, "B1 A2 C1 A1 B1 C1 D1")
    expect game_of(runners[0], id).runners.map(it => it.status) == [:finished, :running]
    for runner in runners {
      expect again(runner, id) fails e and e.message == "That race isn't over yet."
    }

    run_steps(runners, id, "D1")
    for has_rematch in [false, true] {
      if has_rematch { _ = again(runners[0], id) }
      for stranger in [ann, signed_in("admin")] {
        real = stranger.post_call(Server.rematches.race_again(id))
        made_up = stranger.post_call(Server.rematches.race_again("no-such-race"))
        expect real.status() == 404 and made_up.status() == 404 and real.body == made_up.body
      }
    }
  })
}

test "a runner who was taken out can race again" {
  play(() => {
    (runners, id) = started_sprint(["Ann", "Bo", "Cy"])
    for runner in runners[1..] { runner.send(Server.moves.take_out(id, 0, 0)) }
    all_drop_out(runners[1..], id)
    expect names_in(runners[0], again(runners[0], id)) == ["Ann"]
  })
}

test "someone who left a rematch can press again, but not someone who was removed" {
  play(() => {
    (runners, id) = ended_sprint(["Ann", "Bo"])
    rematch = again(runners[0], id)
    _ = again(runners[1], id)
    runners[1].send(Server.lobby.leave(rematch))
    expect again(runners[1], id) == rematch
    runners[0].send(Server.lobby.remove(rematch, lineup_of(runners[0], rematch).players[1]))
    expect again(runners[1], id) fails e
      and e.message == "The host has removed you from that rematch."
  })
}

test "making a rematch counts toward the 50 races in a day, and joining one doesn't" {
  play(() => {
    (runners, id) = ended_sprint(["Ann", "Bo"])
    for runner in runners { _ = host_many(runner, 49) }
    expect again(runners[0], id) fails e and e.message == too_many
    rematch = again(runners[1], id)
    expect host_many(runners[1], 1) fails e and e.message == too_many
    expect again(runners[0], id) == rematch
  })
}

// ## Through the page

// The line that says who wants to race again.
fn line_on(tab: BrowserTab) -> Text {
  wait(2s)
  tab.texts(css(".race-again [role=status]")).join("")
}

test "the first press opens a new lobby, the next takes a seat, and the old results stay"
    with test_tabs {
  play(() => {
    (runners, id) = crossing(["Ann", "Bo"])
    start_crossing(runners, id)
    run_steps(runners, id, crossing_steps)
    (hers, his) = (runners[0].open_tab("/races/{id}"), runners[1].open_tab("/races/{id}"))
    expect line_on(hers) == ""
    his.click("Race again")
    rematch = runners[1].send(Server.races.one(race_on(his)))
    expect his.texts(css("h1")) == ["Crossing"] and his.is_visible("Start the race")
    expect his.texts(css(".runner-name")) == ["Bo"]
    expect his.is_visible("Every route is 11 steps long.")
    expect rematch.my_pick is none and rematch.picked.is_empty()
    expect his.texts(css(".invitation-code")) == [rematch.code else never]
    expect rematch.code != code_of(runners[0], id)

    expect line_on(hers) == "Bo wants to race again"
    hers.click("Race again")
    expect race_on(hers) == rematch.id and hers.texts(css(".runner-name")) == ["Bo", "Ann"]
    expect hers.is_visible("You have a seat. The host will start the race.")
    hers.back()
    expect line_on(hers) == "Bo wants to race again"
    expect results_on(hers)
      == ["Bo 3-2-1 from C2, 1, 43 s, 11, 3", "Ann 1-2-3 from A3, 2, 47 s, 11, 2"]
  })
}

test "once the rematch starts the line goes, and the button opens it or says so" with test_tabs {
  play(() => {
    (runners, id) = ended_sprint(["Ann", "Bo", "Cy"])
    tabs = runners.map(runner => runner.open_tab("/races/{id}"))
    rematch = again(runners[0], id)
    _ = again(runners[1], id)
    for tab in tabs { expect line_on(tab) == "Ann wants to race again" }
    start_race(runners[0], rematch)
    for tab in tabs { expect line_on(tab) == "" }
    tabs[2].click("Race again")
    expect tabs[2].is_visible("That rematch has already started.") and race_on(tabs[2]) == id
    tabs[1].click("Race again")
    expect race_on(tabs[1]) == rematch and tabs[1].is_visible("Waiting for Ann, at 0 s.")
  })
}

test "the button says that the rematch is full, and works once someone leaves" with test_tabs {
  play(() => {
    ((runners, id), di) = (ended_sprint(["Ann", "Bo"], bees: 4), joined("Di"))
    rematch = again(runners[0], id)
    _ = di.send(Server.invitations.accept(code_of(runners[0], rematch)))
    tab = runners[1].open_tab("/races/{id}")
    tab.click("Race again")
    expect tab.is_visible("That rematch is full.")
    di.send(Server.lobby.leave(rematch))
    tab.click("Race again")
    expect tab.texts(css(".runner-name"))[5] == "Bo"
  })
}

test "once the rematch is canceled the line goes, until someone makes another" with test_tabs {
  play(() => {
    (runners, id) = ended_sprint(["Ann", "Bo"])
    tab = runners[0].open_tab("/races/{id}")
    rematch = again(runners[0], id)
    expect line_on(tab) == "Ann wants to race again"
    runners[0].send(Server.lobby.cancel(rematch))
    expect line_on(tab) == ""
    _ = again(runners[1], id)
    expect line_on(tab) == "Bo wants to race again"
  })
}

test "nobody has the button until the race is over" with test_tabs {
  play(() => {
    (runners, id) = started_sprint(["Ann", "Bo"])
    run_steps(runners, id, "B1 A2 C1 A1 B1 C1 D1")
    tabs = runners.map(runner => runner.open_tab("/races/{id}"))
    expect not tabs.any(tab => tab.is_visible("Race again"))
    run_steps(runners, id, "D1")
    wait(2s)
    expect tabs.all(tab => tab.is_visible("Race again"))
  })
}

test "a press whose reply is lost makes one rematch, and opens it" with test_tabs {
  play(() => {
    (runners, id) = ended_sprint(["Ann", "Bo"])
    tab = runners[0].open_tab("/races/{id}")
    tab.set_network(:lost_reply(1))
    tab.click("Race again")
    wait(30s)
    expect runners[0].send(Server.races.mine()).map(it => copy it.id) == [race_on(tab), id]
  })
}

test "the line tells apart two runners of the same name, as the results do" with test_tabs {
  play(() => {
    (ann, other, id) = derby_with("Ann")
    start_race(ann, id)
    all_drop_out([ann, other], id)
    expect names_in(other, again(other, id)) == ["Ann"]
    expect line_on(ann.open_tab("/races/{id}")) == "Ann (seat 2) wants to race again"
  })
}

test "someone who was removed from a race can join its rematch by code, and gets no more than that"
    with test_tabs {
  play(() => {
    (ann, bo, cy) = (joined("Ann"), joined("Bo"), joined("Cy"))
    id = lobby_of([ann, bo, cy])
    ann.send(Server.lobby.remove(id, lineup_of(ann, id).players[2]))
    start_race(ann, id)
    all_drop_out([ann, bo], id)
    his = bo.open_tab("/races/{id}")
    his.click("Race again")
    tab = cy.open_tab("/join/{code_of(bo, race_on(his))}")
    tab.click("Take a seat")
    expect race_on(tab) == race_on(his) and tab.texts(css(".runner-name")) == ["Bo", "Cy"]

    tab.visit("/races/{id}")
    expect tab.is_visible("You aren't in that race, or its host has canceled it.")
    expect again(cy, id) fails e and e.kind is :not_found
  })
}
