import test_tabs { css }
import server/scenarios { anonymous }
import ./account { joined }
import ./main { play }

test "a code that's just a dot is refused with a message" with scenarios, test_tabs {
  play(() => {
    tab = joined("ann").open_tab("/")
    tab.type("Invitation code", ".")
    tab.click("Find the race")
    expect tab.is_visible("Enter the code that your host gave you.")
  })
}

test "a race is listed for its host, and for nobody else" with scenarios, test_tabs {
  play(() => {
    tab = joined("ann").open_tab("/")
    tab.type("Name of the race", "Derby")
    tab.click("Host a race")
    tab.click("Races")
    expect tab.texts(css("main li")) == ["Derby"]
    expect joined("bo").send(Server.races.mine()).is_empty()
    expect anonymous().send(Server.races.mine()) fails e and e.kind is :signed_out
  })
}
