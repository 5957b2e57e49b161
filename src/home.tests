// What home says of each race.
import test_tabs { BrowserTab, css }
import server/scenarios { wait }
import ./helpers/accounts { joined }
import ./helpers/requests { all_drop_out, host_many, run_steps, start_race }
import ./helpers/setups { crossing_of, crossing_steps, derby_with, start_crossing, started_sprint }
import ./main { play }
import ./moves
import ./races

with scenarios, test_tabs

fn races_on(tab: BrowserTab) -> List<Text> {
  tab.texts(css(".races a, .races small")).chunks(2).map(row => row.join(": "))
}

test "each race says how it stands, and those that await your move come first" {
  play(() => {
    runners = [joined("Ann"), joined("Bo")]
    ids = ["Hers", "Over", "His", "Later"].map(title => crossing_of(runners, title))
    for id in ids[..3] { start_crossing(runners, id) }
    run_steps(runners, ids[1], crossing_steps)
    run_steps(runners, ids[2], "B3")
    (hers, his) = (runners[0].open_tab("/"), runners[1].open_tab("/"))
    expect races_on(hers)
      == ["Hers: Your move", "Later: Not started", "His: Waiting for Bo", "Over: Bo won in 43 s"]

    run_steps(runners, ids[0], "B3")
    wait(2s)
    expect races_on(his)
      == ["His: Your move", "Hers: Your move", "Later: Not started", "Over: Bo won in 43 s"]
  })
}

test "a race is waiting until it's over, even once it has winners" {
  play(() => {
    (runners, id) = started_sprint(["Ann", "Bo", "Cy"])
    run_steps(runners, id, "A2 B1 B1 A3 C1 C1 A4 D1 D1")
    tab = runners[1].open_tab("/")
    expect races_on(tab) == ["Sprint: Waiting for Ann"]
    runners[0].send(Server.moves.drop_out(id))
    wait(2s)
    expect races_on(tab) == ["Sprint: Bo and Cy shared the win in 15 s"]
  })
}

test "a race that everyone dropped out of says that nobody finished" {
  play(() => {
    (runners, id) = started_sprint(["Ann", "Bo"])
    all_drop_out(runners, id)
    expect races_on(runners[0].open_tab("/")) == ["Sprint: Nobody finished"]
  })
}

// On a phone that's 800 px high, with no scrolling.
fn expect_on_first_screen(tab: BrowserTab, targets: [Str]) {
  tab.resize(390, 800)
  for target in targets {
    box = tab.bounding_box(target)
    expect box.y >= 0.0 and box.y + box.height <= 800.0 and box.x + box.width <= 390.0
  }
}

const forms: [Str] = ["Name of the race", "Host a race", "Invitation code", "Find the race"]

test "with 30 races, a phone's first screen has both forms, and the race that awaits your move" {
  play(() => {
    (runners, _) = started_sprint(["Ann", "Bo"])
    for heat in 2..=30 { _ = runners[0].send(Server.races.host("Heat {heat}")) }
    tab = runners[0].open_tab("/")
    expect_on_first_screen(tab, forms + ["Sprint", css(".my-move")])
    expect races_on(tab)
      == ["Sprint: Your move"] + List.filled_by(29, at => "Heat {30 - at}: Not started")
  })
}

fn places_of_forms(tab: BrowserTab) -> List<F64> {
  [320, 390, 800, 1280].flat_map(width => {
    tab.resize(width, 800)
    forms.map(target => tab.bounding_box(target).y)
  })
}

test "no number of races moves the forms at any width, and the tallest race fits below them" {
  set_time_limit(2m)
  play(() => {
    (ann, friend, id) = derby_with("W".repeat(100), title: "M".repeat(60))
    with_none = places_of_forms(joined("Cy").open_tab("/"))
    start_race(ann, id)
    run_steps([ann, friend], id, "B7")
    tab = ann.open_tab("/")
    for more in [0, 1, 8, 40] {
      _ = host_many(ann, more)
      wait(2s)
      expect places_of_forms(tab) == with_none
      expect_on_first_screen(tab, forms + [css(".races li:first-child")])
    }
  })
}
