// Where a newcomer is told how to play.
import test_tabs { BrowserTab, css, open_tab }
import server/scenarios { wait }
import ./helpers/accounts { joined, sign_in_by_form }
import ./helpers/requests { code_of, times_in }
import ./helpers/setups { derby, started_derby }
import ./main { play }

with scenarios, test_tabs

fn explains(tab: BrowserTab) -> Bool {
  tab.count(css(".tunnel-picture")) == 1
    and tab.is_visible("A step into fresh honey takes 5 seconds.")
    and tab.is_visible(
      "A square that a rival has left is a tunnel. For 8 game seconds, it takes you just 1."
    )
    and tab.is_visible(
      "The honey sets at 600 seconds, and you're out if you haven't finished. A step that finishes your race counts, even if it ends past that."
    )
}

test "an invited visitor sees the game's name and how to play, and the race only once signed in" {
  play(() => {
    ((ann, _, id), _) = (derby(), joined("Cy"))
    tab = open_tab("/join/{code_of(ann, id)}")
    expect tab.texts(css("h1")) == ["Welcome to Running Through Honey"] and explains(tab)
    for secret in ["Derby", "Ann", "7 × 7"] { expect not tab.screen().contains(secret) }
    expect tab.count(css(".board")) == 0
    sign_in_by_form(tab, "Cy", "a-password")
    expect tab.is_visible("You're invited to Derby")
  })
}

test "home says how to play, and the lobby does when it's asked" {
  play(() => {
    (ann, bo, id) = derby()
    tab = [ann, bo][each(0, 1)].open_tab("/")
    expect explains(tab)
    tab.visit("/races/{id}")
    expect not explains(tab)
    tab.click("How to play")
    expect explains(tab)
    tab.click("Close")
    expect not explains(tab)
  })
}

test "an arrow key makes no step while the rules are open, and does again afterward" {
  play(() => {
    (ann, _, id) = started_derby()
    tab = ann.open_tab("/races/{id}")
    tab.click("How to play")
    tab.press("up")
    wait(2s)
    expect explains(tab) and times_in(ann, id) == [0, 0]
    for key in ["escape", "up"] { tab.press(key) }
    wait(2s)
    expect times_in(ann, id) == [5, 0]
  })
}
