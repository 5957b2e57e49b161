import test_tabs { css }
import server/scenarios { anonymous, wait }
import ./helpers/accounts { joined }
import ./main { play }

test "a code that's just a dot is refused with a message" with scenarios, test_tabs {
  play(() => {
    tab = joined("ann").open_tab("/")
    tab.type("Invitation code", ".")
    tab.click("Find the race")
    expect tab.is_visible("Enter the code that your host gave you.")
  })
}

// The code becomes a part of an address, so these are the characters that mean something there.
test "whatever is typed as a code, the page says what's wrong with it" with scenarios, test_tabs {
  set_time_limit(2m)
  play(() => {
    tab = joined("ann").open_tab("/")
    pieces = ["", " ", ".", "/", "\\", "?", "#", "%2e", "é", "A"]
    for first in pieces {
      for second in pieces {
        tab.type("Invitation code", " {first}{second}")
        tab.click("Find the race")
        if tab.is_visible("No race has that code. Check it with your host.") {
          tab.click("Go to your races")
        } else {
          expect tab.is_visible("Enter the code that your host gave you.")
        }

        wait(1s)
      }
    }
  })
}

test "a race is listed for its host, and for nobody else" with scenarios, test_tabs {
  play(() => {
    tab = joined("ann").open_tab("/")
    tab.type("Name of the race", "Derby")
    tab.click("Host a race")
    tab.click("Races")
    expect tab.texts(css(".races li a")) == ["Derby"]
    expect joined("bo").send(Server.races.mine()).is_empty()
    expect anonymous().send(Server.races.mine()) fails e and e.kind is :signed_out
  })
}
