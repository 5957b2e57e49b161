// What has to be true of every screen about a race, in a real browser.
import test_tabs { BrowserTab, css }
import server/scenarios { TestClient, wait }
import ../share/course { usual_course }
import ../share/route { fair_routes, route }
import ../share/square { Square }
import ./helpers/accounts { invited, joined, signed_in }
import ./helpers/letters { letters_with }
import ./helpers/requests { again, code_of, names_in, run_steps, start_race }
import ./helpers/setups {
  crossing_of, crossing_steps, derby, derby_with, start_crossing, started_sprint,
}
import ./invitations
import ./lobby
import ./main { play }
import ./moves

with scenarios, test_tabs

// Takes a race from its invitation to its rematch, and calls `look` at each screen that its host or
// their friend sees on the way. A third runner joins, so that the host can ask to take one out.
fn walk_through(host: TestClient, friend: TestClient, id: Str, look: fn(BrowserTab)) {
  third = joined("Cy")
  _ = third.send(Server.invitations.accept(code_of(host, id)))
  runners = [host, friend, third]
  tabs = [host, friend].map(runner => runner.open_tab("/"))
  for tab in tabs {
    tab.resize(360, 640)
    for address in ["/", "/join/{code_of(host, id)}", "/races/{id}"] {
      tab.visit(address)
      look(tab)
    }
  }

  for stage in 0..6 {
    match stage {
      0 => start_race(host, id)
      1 => run_steps(runners, id, "B7 A6 A6 C7")
      2 => third.send(Server.moves.take_out(id, 1, 4))
      3 => for leaver in [host, third] { leaver.send(Server.moves.drop_out(id)) }
      4 => run_steps(runners, id, "A5 A4 A3 B3 C3 D3 E3 D3 C3 B3 B4 C4 D4 E4 F4 F5 F6")
      else => _ = again(friend, id)
    }

    wait(2s)
    for tab in tabs { look(tab) }
  }

  expect tabs[0].count(css(".verdict")) == 1
}

test "no screen scrolls its heading out of sight by itself" {
  set_time_limit(2m)
  play(() => {
    (ann, bo, id) = derby()
    walk_through(ann, bo, id, tab => {
      bar = tab.bounding_box(css(".shell > header"))
      expect tab.bounding_box(css("h1")).y >= bar.y + bar.height
    })
  })
}

fn shows_any(tab: BrowserTab, letters: Str) -> Bool {
  screen = tab.screen()
  for letter in letters.chars {
    if screen.contains("{letter}") { return true }
  }

  false
}

test "a name shows all of its letters, and nothing that sets the direction of the text after it" {
  set_time_limit(2m)
  controls = letters_with("Bidi_Control").map(letter => "{letter}").join("")

  // Persian and emoji need their joiners, which are invisible too.
  name = "Zoë נועה علی\u{200c}رضا 👩\u{200d}🚀"
  play(() => {
    (ann, friend, id) = derby_with(controls + name + controls)
    expect names_in(ann, id) == ["Ann", name]
    expect not shows_any(signed_in("admin").open_tab("/people"), controls)
    walk_through(ann, friend, id, tab => { expect not shows_any(tab, controls) })
  })
}

test "the longest name and title fit on a phone, on every screen and in every question" {
  set_time_limit(2m)
  play(() => {
    name = "W".repeat(100)
    (ann, friend, id) = derby_with(name, title: "M".repeat(60))
    walk_through(ann, friend, id, tab => {
      expect not tab.overflows_horizontally(css("html"))
      for button in ["Remove {name}", "Cancel the race", "Stop waiting"] {
        if not tab.is_visible(button) { continue }
        tab.click(button)
        expect not tab.overflows_horizontally(css("dialog[open]"))
        tab.press("escape")
      }
    })
  })
}

test "with own routes, the longest name fits on a phone from the lobby to the results" {
  play(() => {
    runners = [joined("Ann"), invited("friend", full_name: "W".repeat(100)).0]
    id = crossing_of(runners)
    runners[1].send(Server.lobby.pick_route(id, route("3-2-1 from C2")))
    tab = runners[0].open_tab("/races/{id}")
    tab.resize(360, 640)
    expect not tab.overflows_horizontally(css("html"))
    start_crossing(runners, id)
    wait(2s)
    expect not tab.overflows_horizontally(css("html"))
    run_steps(runners, id, crossing_steps)
    wait(2s)
    expect not tab.overflows_horizontally(css("html"))
      and not tab.overflows_horizontally(css(".results"))
    tab.visit("/")
    expect not tab.overflows_horizontally(css(".races small"))
  })
}

test "a phone has no bottom bar, and the game's name leads home" {
  play(() => {
    (runners, id) = started_sprint(["Ann", "Bo", "Cy"])
    tab = runners[1].open_tab("/races/{id}")
    tab.resize(360, 640)
    expect tab.count(css("nav")) == 0 and not tab.is_visible("Races")
    tab.click("Running Through Honey")
    expect tab.is_visible("Your races")
  })
}

test "the buttons for dropping out and for not waiting look like buttons" {
  play(() => {
    (runners, id) = started_sprint(["Ann", "Bo", "Cy"])
    tab = runners[1].open_tab("/races/{id}")
    expect tab.texts(css("main button:not(.ghost, .link, .plain)")) == ["Stop waiting", "Drop out"]
  })
}

// The lines of the turn order, none of which may be cut off.
fn turn_order_at_320(tab: BrowserTab) -> List<Text> {
  tab.resize(320, 640)
  expect not tab.overflows_horizontally(css("html, .turn-order, .turn-order *"))
  tab.texts(css(".turn-order small, .clock"))
}

test "at 320 px, the turn order gives each last step and place in full" {
  play(() => {
    (runners, id) = started_sprint(["Ann", "Bo", "Cy"])
    run_steps(runners, id, "B1 A2 A2 C1 B2 A3 D1 B1 A4 C1 D1 A5")
    expect turn_order_at_320(runners[1].open_tab("/races/{id}")) == [
      "A4 to A5 in 5 s",
      "20 s",
      "Finished in 1st place",
      "15 s",
      "Finished in 2nd place",
      "17 s",
    ]
  })
}

test "at 320 px, the turn order gives each route in full" {
  play(() => {
    runners = [joined("Ann"), joined("Bo")]
    id = crossing_of(runners)
    start_crossing(runners, id)
    expect turn_order_at_320(runners[1].open_tab("/races/{id}"))
      == ["1-2-3 from A3", "At the start", "0 s", "3-2-1 from C2", "At the start", "0 s"]
  })
}

fn expect_no_text_cut_off(tab: BrowserTab) {
  for width in [320, 360, 420, 900] {
    tab.resize(width, 640)
    for holder in ["h1, h2, p, li, a, small, strong, span", ".results, tbody th, td, th button"] {
      expect not tab.overflows_horizontally(css("html, main :is({holder}):not(.sr-only, .board *)"))
    }
  }
}

test "from 320 px up, no text is cut off on any screen, from the invitation to the rematch" {
  set_time_limit(3m)
  play(() => {
    (ann, friend, id) = derby_with("W".repeat(100), title: "M".repeat(60))
    walk_through(ann, friend, id, expect_no_text_cut_off)
    expect_no_text_cut_off(signed_in("admin").open_tab("/people"))
  })
}

test "from 320 px up, the longest route, step, status and time aren't cut off either" {
  set_time_limit(2m)
  play(() => {
    runners = [joined("Ann"), joined("Bo")]
    id = crossing_of(runners)
    runners[0].send(Server.lobby.set_grid(id, :barrel))
    far = fair_routes(usual_course(:barrel, :own)).last_where(it => it.start.row >= 9) else never
    runners[0].send(Server.lobby.pick_route(id, far))
    start_race(runners[0], id)
    runners[1].send(Server.moves.drop_out(id))
    (here, there) = (far.start.label(), Square(far.start.column, 19 - far.start.row).label())
    tab = runners[0].open_tab("/races/{id}")
    for (steps, news) in [
      ("{there} {here} ".repeat(59), "{there} to {here} in 5 s"),
      ("{there} {here}", "Stuck when the honey set"),
    ] {
      run_steps(runners, id, steps)
      wait(2s)
      expect tab.is_visible(css(".turn-order small", text: news))
      expect_no_text_cut_off(tab)
    }
  })
}
