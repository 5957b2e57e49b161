// How many races one account may host, and what it may call them.
import tasks
import test_tabs { css }
import server/scenarios { kill, start, wait }
import ./helpers/accounts { joined }
import ./helpers/reading { race_on }
import ./helpers/requests { code_of, host_many, too_many }
import ./invitations
import ./lobby
import ./main { play }
import ./races

with scenarios, test_tabs

test "an account hosts 50 races in a day, not counting those that it cancels or joins" {
  play(() => {
    (ann, bo) = (joined("Ann"), joined("Bo"))
    ids = host_many(ann, 50)
    expect host_many(ann, 1) fails e and e.message == too_many
    tab = ann.open_tab("/")
    tab.type("Name of the race", "One more")
    tab.click("Host a race")
    expect tab.is_visible(too_many) and tab.count(css(".races li")) == 50
    tab.close()

    _ = ann.send(Server.invitations.accept(code_of(bo, host_many(bo, 1)[0])))
    ann.send(Server.lobby.cancel(ids[7]))
    _ = host_many(ann, 1)
    expect host_many(ann, 1) fails e and e.message == too_many

    wait(24h - 1m)
    expect host_many(ann, 1) fails e and e.message == too_many
    wait(1m)
    _ = host_many(ann, 1)
    expect ann.send(Server.races.mine()).size == 52
  })
}

test "of races that are hosted at once, just those within the limit are made, even after a restart" {
  play(() => {
    ann = joined("Ann")
    _ = host_many(ann, 48)
    kill()
    start([])
    replies = tasks.map_index(5, _ => ann.post_call(Server.races.host("Heat")))
    expect replies.count(it => it.status() == 200) == 2
    expect replies.count(it => it.contains(too_many)) == 3
    expect ann.send(Server.races.mine()).size == 50
  })
}

test "a race's name has up to 60 characters, however many bytes they take, and isn't blank" {
  play(() => {
    ann = joined("Ann")
    (tab, longest) = (ann.open_tab("/"), "\u{e9}".repeat(60))
    for title in [longest + "\u{e9}", "   "] {
      tab.type("Name of the race", title)
      tab.click("Host a race")
      expect tab.is_visible("Give the race a name of up to 60 characters.")
      tab.reload()  // so that this message isn't taken for the next
    }

    tab.type("Name of the race", longest)
    tab.click("Host a race")
    expect tab.texts(css("h1")) == [longest] and tab.is_visible("Start the race")
    expect ann.send(Server.races.mine()).map(it => copy it.id) == [race_on(tab)]
  })
}
