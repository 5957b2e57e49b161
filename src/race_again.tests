// The "Race again" button, and the line that says who has pressed it.
import test_tabs { BrowserTab, css }
import server/scenarios { wait }
import ./helpers/accounts { joined }
import ./helpers/reading { race_on, results_on }
import ./helpers/requests { again, all_drop_out, code_of, names_in, run_steps, start_race }
import ./helpers/setups {
  crossing, crossing_steps, derby_with, ended_sprint, start_crossing, started_sprint,
}
import ./invitations
import ./lobby
import ./main { play }
import ./races

with scenarios, test_tabs

fn line_on(tab: BrowserTab) -> Text {
  wait(2s)
  tab.texts(css(".race-again [role=status]")).join("")
}

test "the first press opens a new lobby, the next takes a seat, and the old results stay" {
  play(() => {
    (runners, id) = crossing(["Ann", "Bo"])
    start_crossing(runners, id)
    run_steps(runners, id, crossing_steps)
    (hers, his) = (runners[0].open_tab("/races/{id}"), runners[1].open_tab("/races/{id}"))
    expect line_on(hers) == ""
    his.click("Race again")
    rematch = runners[1].send(Server.races.one(race_on(his)))
    expect his.texts(css("h1")) == ["Crossing"] and his.is_visible("Start the race")
    expect his.texts(css(".runner-name")) == ["Bo"]
    expect his.is_visible("Every route is 11 steps long.")
    expect rematch.my_pick is none and rematch.picked.is_empty()
    expect his.texts(css(".invitation-code")) == [rematch.code else never]
    expect rematch.code != code_of(runners[0], id)

    expect line_on(hers) == "Bo wants to race again"
    hers.click("Race again")
    expect race_on(hers) == rematch.id and hers.texts(css(".runner-name")) == ["Bo", "Ann"]
    expect hers.is_visible("You have a seat. The host will start the race.")
    hers.back()
    expect line_on(hers) == "Bo wants to race again"
    expect results_on(hers)
      == ["Bo 3-2-1 from C2, 1, 43 s, 11, 3", "Ann 1-2-3 from A3, 2, 47 s, 11, 2"]
  })
}

test "once the rematch starts the line goes, and the button opens it or says so" {
  play(() => {
    (runners, id) = ended_sprint(["Ann", "Bo", "Cy"])
    tabs = runners.map(runner => runner.open_tab("/races/{id}"))
    rematch = again(runners[0], id)
    _ = again(runners[1], id)
    for tab in tabs { expect line_on(tab) == "Ann wants to race again" }
    start_race(runners[0], rematch)
    for tab in tabs { expect line_on(tab) == "" }
    tabs[2].click("Race again")
    expect tabs[2].is_visible("That rematch has already started.") and race_on(tabs[2]) == id
    tabs[1].click("Race again")
    expect race_on(tabs[1]) == rematch and tabs[1].is_visible("Waiting for Ann, at 0 s.")
  })
}

test "the button says that the rematch is full, and works once someone leaves" {
  play(() => {
    ((runners, id), di) = (ended_sprint(["Ann", "Bo"], bees: 4), joined("Di"))
    rematch = again(runners[0], id)
    _ = di.send(Server.invitations.accept(code_of(runners[0], rematch)))
    tab = runners[1].open_tab("/races/{id}")
    tab.click("Race again")
    expect tab.is_visible("That rematch is full.")
    di.send(Server.lobby.leave(rematch))
    tab.click("Race again")
    expect tab.texts(css(".runner-name"))[5] == "Bo"
  })
}

test "once the rematch is canceled the line goes, until someone makes another" {
  play(() => {
    (runners, id) = ended_sprint(["Ann", "Bo"])
    tab = runners[0].open_tab("/races/{id}")
    rematch = again(runners[0], id)
    expect line_on(tab) == "Ann wants to race again"
    runners[0].send(Server.lobby.cancel(rematch))
    expect line_on(tab) == ""
    _ = again(runners[1], id)
    expect line_on(tab) == "Bo wants to race again"
  })
}

test "nobody has the button until the race is over" {
  play(() => {
    (runners, id) = started_sprint(["Ann", "Bo"])
    run_steps(runners, id, "B1 A2 C1 A1 B1 C1 D1")
    tabs = runners.map(runner => runner.open_tab("/races/{id}"))
    expect not tabs.any(tab => tab.is_visible("Race again"))
    run_steps(runners, id, "D1")
    wait(2s)
    expect tabs.all(tab => tab.is_visible("Race again"))
  })
}

test "a press whose reply is lost makes one rematch, and opens it" {
  play(() => {
    (runners, id) = ended_sprint(["Ann", "Bo"])
    tab = runners[0].open_tab("/races/{id}")
    tab.set_network(:lost_reply(1))
    tab.click("Race again")
    wait(30s)
    expect runners[0].send(Server.races.mine()).map(it => copy it.id) == [race_on(tab), id]
  })
}

test "the line tells apart two runners of the same name, as the results do" {
  play(() => {
    (ann, other, id) = derby_with("Ann")
    start_race(ann, id)
    all_drop_out([ann, other], id)
    expect names_in(other, again(other, id)) == ["Ann"]
    expect line_on(ann.open_tab("/races/{id}")) == "Ann (seat 2) wants to race again"
  })
}
