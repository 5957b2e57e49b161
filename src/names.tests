// How a race tells its runners apart.
import test_tabs { css, role }
import server/scenarios { wait }
import ./account { joined }
import ./invitations { code_of }
import ./lobby { start_race }
import ./main { play }
import ./moves { run_steps }
import ./people { invited }
import ./races

test "runners with the same name are shown with their seats" with scenarios, test_tabs {
  play(() => {
    people = [joined("Ann"), invited("other", full_name: "ann").0, joined("Bumble"), joined("Bo")]
    id = people[0].send(Server.races.host("Derby"))
    code = code_of(people[0], id)
    for friend in people[1..3] { _ = friend.send(Server.invitations.accept(code)) }
    people[0].send(Server.lobby.add_bee(id))
    names: List<Text> = ["Ann (seat 1)", "ann (seat 2)", "Bumble (seat 3)", "Bumble (seat 4)", "Bo"]
    (host, tab) = (people[0].open_tab("/races/{id}"), people[3].open_tab("/join/{code}"))
    expect tab.texts(css(".runner-name")) == names[..4]
    tab.click("Take a seat")
    wait(2s)
    expect tab.texts(css(".runner-name")) == names and host.texts(css(".runner-name")) == names
    expect host.is_visible("Remove ann (seat 2)") and host.is_visible("Remove Bumble (seat 4)")

    start_race(people[0], id)
    people[1].send(Server.moves.take_out(id, 0, 0))
    wait(2s)
    expect tab.texts(css(".runner-name")) == names[..4] + ["Bo (you)"]
    expect tab.texts(css(".banner, .asks")) == [
      "Waiting for Ann (seat 1), at 0 s.",
      "ann (seat 2) has asked to take Ann (seat 1) out. It takes 2 people.",
    ]
    run_steps(people, id, "B7")
    wait(2s)
    expect tab.is_visible(role(:img, "Ann (seat 1) on B7"))
    expect tab.texts(css(".tunnel-list div")) == ["Ann (seat 1)'s, through 8 s"]

    for person in people { person.send(Server.moves.drop_out(id)) }
    wait(2s)
    expect tab.texts(css(".verdict")) == ["Bumble (seat 4) wins in 90 s"]
    expect tab.texts(css("tbody th, tbody td")).chunks(5).map(row => copy row[0])
      == [3, 1, 2, 4, 0].map(seat => copy names[seat])
  })
}
