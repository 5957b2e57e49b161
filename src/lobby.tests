import test_tabs { BrowserTab, css, role }
import server/scenarios { wait }
import ../share/square { square }
import ./helpers/accounts { joined }
import ./helpers/requests { code_of, lineup_of, lobby_of, names_in, start_race }
import ./helpers/setups { derby }
import ./invitations
import ./main { play }
import ./races

with scenarios

fn host_calls(id: Str, lineup: Lineup) -> List<calls.ExportCall<()>> {
  [
    Server.lobby.place_marker(id, :first, square("A1")),
    Server.lobby.set_grid(id, :pot),
    Server.lobby.set_order(id, :free),
    Server.lobby.order_seats(id, lineup.players.reversed()),
    Server.lobby.add_bee(id),
    Server.lobby.remove(id, lineup.players[1]),
    Server.lobby.start(id, lineup),
    Server.lobby.cancel(id),
  ]
}

test "only the host arranges a race, and only until it starts" {
  play(() => {
    ((ann, bo, id), mal) = (derby(), joined("Mal"))
    for call in host_calls(id, lineup_of(ann, id)) {
      expect bo.send(call) fails e and e.message == "Only the host can do that."
      expect mal.send(call) fails e and e.kind is :not_found
    }

    code = code_of(ann, id)
    start_race(ann, id)
    for call in host_calls(id, lineup_of(ann, id)) {
      expect ann.send(call) fails e and e.message == "That race has already started."
    }

    expect bo.send(Server.lobby.leave(id)) fails e and e.message.contains("drop out instead")
    expect mal.send(Server.invitations.preview(code)) fails e and e.message.contains("started")
    expect mal.send(Server.invitations.accept(code)) fails e and e.message.contains("started")
  })
}

test "someone who leaves can come back, but not someone who was removed" {
  play(() => {
    (ann, bo, id) = derby()
    accepting = Server.invitations.accept(code_of(ann, id))
    bo.send(Server.lobby.leave(id))
    expect names_in(ann, id) == ["Ann"] and bo.send(Server.races.mine()).is_empty()
    _ = bo.send(accepting)
    ann.send(Server.lobby.remove(id, lineup_of(ann, id).players[1]))
    expect bo.send(accepting) fails e and e.message == "The host has removed you from that race."
    expect bo.send(Server.races.one(id)) fails e and e.kind is :not_found
  })
}

test "a race keeps its code after a removal, and the host can remove a second account" {
  play(() => {
    (ann, _, id) = derby()
    accepting = Server.invitations.accept(code_of(ann, id))
    ann.send(Server.lobby.remove(id, lineup_of(ann, id).players[1]))
    second = joined("Bo2")
    expect second.send(accepting) == id
    ann.send(Server.lobby.remove(id, lineup_of(ann, id).players[1]))
    expect second.send(accepting) fails e and e.kind is :forbidden
  })
}

test "someone who leaves just before their removal arrives still stays out" {
  play(() => {
    (ann, bo, id) = derby()
    removing = Server.lobby.remove(id, lineup_of(ann, id).players[1])
    bo.send(Server.lobby.leave(id))
    ann.send(removing)
    expect bo.send(Server.invitations.accept(code_of(ann, id))) fails e
      and e.message == "The host has removed you from that race."
  })
}

test "a host can't leave, but can cancel, which ends the code too" {
  play(() => {
    (ann, bo, id) = derby()
    (code, herself) = (code_of(ann, id), copy lineup_of(ann, id).players[0])
    expect ann.send(Server.lobby.leave(id)) fails e and e.message == host_has_to_stay
    expect ann.send(Server.lobby.remove(id, herself)) fails e and e.message == host_has_to_stay
    ann.send(Server.lobby.cancel(id))
    expect bo.send(Server.races.mine()).is_empty()
    expect bo.send(Server.invitations.accept(code)) fails e and e.kind is :not_found
  })
}

test "a race doesn't start from a screen that's behind, or with one runner" {
  play(() => {
    (ann, bo, id) = derby()
    seen = lineup_of(ann, id)
    bo.send(Server.lobby.leave(id))
    expect ann.send(Server.lobby.start(id, seen)) fails e and e.message.contains("changed")
    expect start_race(ann, id) fails e and e.message == "A race needs at least two runners."
  })
}

test "ordering the seats can't drop or repeat a runner" {
  play(() => {
    (ann, _, id) = derby()
    host = copy lineup_of(ann, id).players[0]
    for count in 0..=2 {
      expect ann.send(Server.lobby.order_seats(id, List.filled(count, host))) fails e
        and e.message.contains("joined or left")
    }

    ann.send(Server.lobby.order_seats(id, lineup_of(ann, id).players.reversed()))
    expect names_in(ann, id) == ["Bo", "Ann"]
  })
}

test "another size of grid puts the markers back, but the same size leaves them" {
  play(() => {
    (ann, _, id) = derby()
    ann.send(Server.lobby.set_order(id, :free))
    ann.send(Server.lobby.place_marker(id, :first, square("A1")))
    ann.send(Server.lobby.set_grid(id, :jar))
    expect lineup_of(ann, id).course.checkpoints[0] == square("A1")
    ann.send(Server.lobby.set_grid(id, :pot))
    expect lineup_of(ann, id).course == usual_course(:pot, :free)
  })
}

// ## Through the page

test "a friend sees the course change as the host lays it out" with test_tabs {
  play(() => {
    (ann, bo, id) = derby()
    (host, friend) = (ann.open_tab("/races/{id}"), bo.open_tab("/races/{id}"))
    host.type("Checkpoints", "free")
    host.type("Grid", "spoon")
    for target in ["C1", "Checkpoint 3", "A2", "A5", "E5"] { host.click(target) }
    wait(2s)
    for marker in [
      "Start on E5", "Checkpoint 1 on C1", "Checkpoint 2 on B3", "Checkpoint 3 on A2",
    ] {
      expect friend.is_visible(role(:img, marker))
    }

    place = friend.attribute(css(`.spot:has([aria-label="Checkpoint 1 on C1"])`), "style") else ""
    expect place.contains("left: 40%") and place.contains("top: 0%")
    expect friend.is_visible("5 × 5 grid, checkpoints in any order")
    expect not friend.is_visible("Start the race") and not friend.is_visible("C1")
  })
}

test "a friend joins by code, and the host arranges the seats and starts" with test_tabs {
  play(() => {
    ann = joined("Ann")
    id = ann.send(Server.races.host("Derby"))
    (host, friend) = (ann.open_tab("/races/{id}"), joined("Bo").open_tab("/"))
    expect host.is_disabled("Start the race")
    host.click("Add a bee")
    friend.type("Invitation code", host.texts(css(".invitation-code"))[0])
    friend.click("Find the race")
    expect friend.texts(css(".runner-name")) == ["Ann", "Bumble"]
    friend.click("Take a seat")
    wait(2s)
    expect host.texts(css(".runner-name")) == ["Ann", "Bumble", "Bo"] and host.is_visible("3 of 6")
    host.click("Remove Bumble")
    host.click("Move Bo")
    host.press("up")
    host.press("enter")
    wait(2s)
    expect friend.texts(css(".runner-name")) == ["Bo", "Ann"]
    for target in ["Start the race", "Start now"] { host.click(target) }
    expect ann.send(Server.races.one(id)).is_started
  })
}

test "the host can start while their new order of seats is still being saved" with test_tabs {
  play(() => {
    (ann, _, id) = derby()
    tab = ann.open_tab("/races/{id}")
    tab.set_network(:late_request(1500ms))
    tab.click("Move Bo")
    for key in ["up", "enter"] { tab.press(key) }
    expect tab.texts(css(".runner-name")) == ["Bo", "Ann"]
    for target in ["Start the race", "Start now"] { tab.click(target) }
    wait(10s)
    expect ann.send(Server.races.one(id)).is_started and names_in(ann, id) == ["Bo", "Ann"]
  })
}

// The seats and the course, on a lobby's screen or an invitation's.
fn lineup_on(tab: BrowserTab) -> List<Text> {
  tab.texts(css(".runner-name, .course"))
    + [tab.attribute(css(`.marker[aria-label^="Checkpoint 1"]`), "aria-label") else never]
}

test "with a change still on its way, Start works just if the screen showed that change"
    with test_tabs {
  set_time_limit(2m)
  play(() => {
    (ann, bo, id) = derby()
    tab = ann.open_tab("/races/{id}")
    tab.set_network(:late_request(1500ms))
    match each("seats", "bee", "marker", "grid", "order") {
      "seats" => {
        tab.click("Move Bo")
        for key in ["up", "enter"] { tab.press(key) }
      }
      "bee" => tab.click("Add a bee")
      "marker" => tab.click("C1")
      "grid" => tab.type("Grid", "pot")
      else => tab.type("Checkpoints", "free")
    }

    shown = lineup_on(tab)
    for target in ["Start the race", "Start now"] { tab.click(target) }
    wait(10s)
    saved = lineup_on(bo.open_tab("/join/{code_of(bo, id)}"))
    expect bo.send(Server.races.one(id)).is_started == (shown == saved)
  })
}

test "the race doesn't start on a no, or with other runners than the question counted"
    with test_tabs {
  play(() => {
    (ann, _, id) = derby()
    tab = ann.open_tab("/races/{id}")
    for target in ["Start the race", "Not yet", "Start the race"] { tab.click(target) }
    _ = joined("Cy").send(Server.invitations.accept(code_of(ann, id)))
    wait(2s)
    expect tab.is_visible("Start with 2 runners?")
    tab.click("Start now")
    expect tab.has_text(css("body"), "The runners or the course have just changed.")
    expect not ann.send(Server.races.one(id)).is_started
  })
}

test "the copied link leads to the invitation" with test_tabs {
  play(() => {
    (ann, _, id) = derby()
    tab = ann.open_tab("/races/{id}")
    tab.click("Copy link")
    link = tab.copied() else ""
    expect link.starts_with("http") and link.ends_with("/join/{code_of(ann, id)}")
  })
}

test "the host removes a friend only after saying yes" with test_tabs {
  play(() => {
    (ann, _, id) = derby()
    tab = ann.open_tab("/races/{id}")
    expect not tab.is_visible("Remove Ann")
    tab.click("Remove Bo")
    tab.press("escape")
    expect names_in(ann, id) == ["Ann", "Bo"]
    tab.click("Remove Bo")
    tab.click("Remove")
    expect names_in(ann, id) == ["Ann"]
  })
}

test "a friend leaves, and then the host cancels" with test_tabs {
  play(() => {
    (ann, bo, id) = derby()
    (host, friend) = (ann.open_tab("/races/{id}"), bo.open_tab("/races/{id}"))
    for target in ["Leave", "Stay"] { friend.click(target) }
    expect names_in(ann, id) == ["Ann", "Bo"]
    for target in ["Leave", "Give it up"] { friend.click(target) }
    expect friend.is_visible("Your races") and names_in(ann, id) == ["Ann"]
    host.click("Cancel the race")
    host.click("Keep it")
    expect ann.send(Server.races.mine()).size == 1
    host.click("Cancel the race")
    host.click("Cancel it")
    expect host.is_visible("Your races") and ann.send(Server.races.mine()).is_empty()
  })
}

test "an open lobby says so when its race is canceled, or its reader is removed" with test_tabs {
  play(() => {
    (ann, bo, id) = derby()
    _ = bo.send(Server.races.host("His own"))
    tab = bo.open_tab("/races/{id}")
    ann.send(each(Server.lobby.cancel(id), Server.lobby.remove(id, lineup_of(ann, id).players[1])))
    wait(2s)
    expect tab.is_visible("You aren't in that race, or its host has canceled it.")
    tab.click("Go to your races")
    expect tab.texts(css(".races a")) == ["His own"]
  })
}

test "a host who is alone is told to find a rival, and a removed bee's name is used again"
    with test_tabs {
  play(() => {
    ann = joined("Ann")
    tab = ann.open_tab("/races/{lobby_of([ann])}")
    expect tab.is_visible("You need a rival. Invite a friend, or add a bee, which moves by itself.")
    for target in ["Add a bee", "Add a bee", "Add a bee", "Remove Clover", "Add a bee"] {
      tab.click(target)
    }

    expect tab.texts(css(".runner-name")) == ["Ann", "Bumble", "Nectar", "Clover"]
  })
}

test "a full race's invitation offers no seat, but leads a runner to the race" with test_tabs {
  play(() => {
    (ann, bo, id) = derby()
    for _ in 0..4 { ann.send(Server.lobby.add_bee(id)) }
    link = "/join/{code_of(ann, id)}"
    (late, seated) = (joined("Cy").open_tab(link), bo.open_tab(link))
    expect late.is_visible("Every seat in this race is taken.")
      and not late.is_visible("Take a seat")
    seated.click("Go to the race")
    expect seated.is_visible("You have a seat. The host will start the race.")
  })
}
