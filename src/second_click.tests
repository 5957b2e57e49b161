// A second press on the same spot lands on whatever the next screen has there.
import test_tabs { BrowserTab, css }
import server/scenarios { TestClient, wait }
import ./helpers/accounts { joined }
import ./helpers/reading { race_on }
import ./helpers/requests { code_of, names_in }
import ./helpers/setups { derby_with, ended_sprint }
import ./main { play }
import ./races

with scenarios, test_tabs

// Clicks a button, and after a pause clicks again without moving the pointer.
fn click_twice(tab: BrowserTab, button: Str, pause: Duration) {
  tab.click(button)
  wait(pause)
  tab.pointer_down()
  tab.pointer_up()
  wait(2s)
}

// Asking about the layout has the test run in a real browser, which knows what's under the pointer.
fn open_at_width(runner: TestClient, address: Str, width: Int) -> BrowserTab {
  tab = runner.open_tab(address)
  tab.resize(width, 800)
  expect not tab.overflows_horizontally(css("html"))
  tab
}

test "a second click on Race again neither starts the rematch nor gives up a seat" {
  set_time_limit(2m)
  play(() => {
    (runners, id) = ended_sprint(["Ann", "Bo"], bees: 1)
    (width, pause) = (each(1280, 390, 320), each(650ms, 3s))
    tabs = runners.map(runner => open_at_width(runner, "/races/{id}", width))
    click_twice(tabs[1], "Race again", pause)
    rematch = race_on(tabs[1])
    expect not runners[1].send(Server.races.one(rematch)).is_started
    click_twice(tabs[0], "Race again", pause)
    expect names_in(runners[1], rematch) == ["Bo", "Bumble", "Ann"]

    for tab in tabs { tab.press("escape") }
    for target in ["Start the race", "Start now"] { tabs[1].click(target) }
    expect runners[0].send(Server.races.one(rematch)).is_started
  })
}

test "a second click on Take a seat keeps the seat" {
  play(() => {
    (ann, bo) = (joined("Ann"), joined("Bo"))
    id = ann.send(Server.races.host("Derby"))
    tab = open_at_width(bo, "/join/{code_of(ann, id)}", 1280)
    click_twice(tab, "Take a seat", 650ms)
    expect names_in(ann, id) == ["Ann", "Bo"]

    tab.press("escape")
    for target in ["Leave", "Give it up"] { tab.click(target) }
    expect names_in(ann, id) == ["Ann"]
    tab.type("Invitation code", code_of(ann, id))
    for target in ["Find the race", "Take a seat"] { tab.click(target) }
    expect names_in(ann, id) == ["Ann", "Bo"]
  })
}

test "a third click misses too, since a question's buttons aren't where the one that asked it is" {
  set_time_limit(2m)
  play(() => {
    (ann, bo, id) = derby_with("Bo", title: each("Derby", "M".repeat(60)))
    for (runner, asking) in [(ann, "Start the race"), (bo, "Leave")] {
      tab = runner.open_tab("/races/{id}")
      tab.click(asking)
      for (width, height) in [(320, 640), (390, 664), (600, 800), (844, 390), (1280, 800)] {
        tab.resize(width, height)
        spot = tab.bounding_box(css("main > header button", text: asking))
        expect not tab.bounding_boxes(css("dialog button")).any(answer => answer.overlaps(spot))
      }
    }
  })
}
