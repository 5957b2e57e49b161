// The board of a race that has started, on a wide screen and on a phone.
import random
import test_tabs { BoundingBox, BrowserTab, css, in_row, role }
import server/scenarios { wait }
import ../share/course { Grid }
import ../share/square { square }
import ./helpers/accounts { joined }
import ./helpers/reading { drawn_on }
import ./helpers/requests { game_of, run_steps, start_race, times_in }
import ./helpers/setups {
  crossing, crossing_steps, derby, derby_of, start_crossing, started_on, started_sprint,
}
import ./lobby
import ./main { play }

with scenarios, test_tabs

test "runners, steps and tunnels are drawn on their own squares" {
  play(() => {
    (runners, id) = started_sprint(["Ann", "Bo"])
    tab = runners[1].open_tab("/races/{id}")
    expect drawn_on(tab, ".seat-0") == "A1" and drawn_on(tab, ".seat-1") == "A1"
    run_steps(runners, id, "B1 A2 B2 A3 C2")
    wait(2s)
    expect drawn_on(tab, ".seat-0") == "C2" and drawn_on(tab, ".seat-1") == "A3"
    expect drawn_on(tab, ".next") == "A3"
    expect tab.count(css(".step")) == 3
    for label in ["A2", "B3", "A4"] {
      expect drawn_on(tab, `[aria-label="Step to ` + label + `, 5 s"]`) == label
    }

    expect drawn_on(tab, ".deadline:not(.cheap)") == "A2"
    expect tab.texts(css(".deadline")) == ["13", "13", "18"]
    ends =
      ["x1", "y1", "x2", "y2"].map(name => tab.attribute(css("g:not(.cheap) line"), name) else "")
    expect ends == ["0", "1", "0", "1.5"]
  })
}

test "runners who share a square don't hide each other" {
  play(() => {
    (runners, id) = started_sprint(["Ann", "Bo", "Cy"])
    run_steps(runners, id, "B1")
    tab = runners[0].open_tab("/races/{id}")
    expect tab.count(css(".crowded")) == 2
    for (seat, angle) in [(1, 0), (2, 180)] {
      style = tab.attribute(css(".crowded:has(.seat-{seat})"), "style") else ""
      expect style.contains("--angle: {angle}deg")
    }
  })
}

test "a checkpoint is hollow while there's a tunnel on it, on a wide screen and on a phone" {
  play(() => {
    (runners, id) = crossing(["Ann", "Bo"])
    start_crossing(runners, id)
    steps = crossing_steps.words().list()
    run_steps(runners, id, steps[..10].join(" "))
    tab = runners[0].open_tab("/races/{id}")
    tab.resize(each(1280, 360), 800)
    expect tab.is_visible("Your move at 25 s. Head for checkpoint 2.")
    expect tab.texts(css(".marker.hollow")) == ["1", "3"]
    expect tab.texts(css(".marker:not(.hollow)")) == ["2"]

    // Bo's tunnel is drawn as cheap and her own isn't, each in the middle of its checkpoint.
    for (tunnel, checkpoint) in [("g.cheap", "3 on E4"), ("g:not(.cheap)", "1 on D2")] {
      hole = tab.bounding_box(css(".tunnels {tunnel} circle"))
      marker = tab.bounding_box(role(:img, "Checkpoint {checkpoint}"))
      expect (hole.x + hole.width / 2.0 - marker.x - marker.width / 2.0).abs() < 1.0
      expect (hole.y + hole.height / 2.0 - marker.y - marker.height / 2.0).abs() < 1.0
    }

    // Both have shut by 30 s.
    run_steps(runners, id, steps[10..12].join(" "))
    wait(2s)
    expect tab.count(css(".marker.hollow")) == 0

    run_steps(runners, id, steps[12..].join(" "))
    wait(2s)
    tab.type("Replay, move by move", "10")
    expect tab.texts(css(".marker.hollow")) == ["1", "3"]
  })
}

// ## Crowded squares

// A small square may have to show a checkpoint's number, a tunnel, runners and a cost, all at once.

fn boxes(tab: BrowserTab, selector: Str) -> List<BoundingBox> {
  if tab.is_visible(css(selector)) { tab.bounding_boxes(css(selector)) } else { [] }
}

// How much of a box is under these others, as a share of it. To ask only whether, use `overlaps`.
fn covered(box: BoundingBox, others: [BoundingBox]) -> F64 {
  area = others.filter(other => box.overlaps(other)).sum(other => {
    across = min(box.x + box.width, other.x + other.width) - max(box.x, other.x)
    down = min(box.y + box.height, other.y + other.height) - max(box.y, other.y)
    across * down
  })

  area / (box.width * box.height)
}

fn expect_all_readable(tab: BrowserTab) {
  (costs, deadlines) = (boxes(tab, ".step span"), boxes(tab, ".deadline"))
  (tunnels, pieces) = (boxes(tab, ".tunnels circle"), boxes(tab, ".piece"))
  for number in boxes(tab, ".marker:not(.start) .sign") {
    expect covered(number, costs + deadlines) == 0.0 and number.height >= 11.0
    for tunnel in tunnels.filter(it => it.overlaps(number)) {
      expect covered(tunnel, costs + deadlines) < 0.4
    }
  }

  for cost in costs {
    expect covered(cost, deadlines + pieces) < 0.01 and cost.height >= 9.0
  }
}

fn costs_on(tab: BrowserTab, steps: [Str]) -> List<Text> {
  steps.map(step => tab.texts(css(`.step[aria-label^="Step to ` + step + `,"]`)).join(""))
}

// Columns and rows count from 0.
fn tunnel_is_on(tab: BrowserTab, kind: Str, column: Int, row: Int) -> Bool {
  tab.is_visible(css(".tunnels {kind} circle[cx='{column}'][cy='{row}']"))
}

test "on a phone, the checkpoints beside you show their numbers, costs and tunnels" {
  play(() => {
    (runners, id) = started_on(["Ann", "Bo"], each(Grid.barrel, Grid.pot), "B2 C2 B3 B1")
    run_steps(runners, id, "C2 B3 B2 B2")
    tab = runners[0].open_tab("/races/{id}")
    for width in [390, 320] {
      tab.resize(width, 800)
      expect tab.is_visible("Your move at 6 s. Head for checkpoint 2.")
      expect tab.texts(css(".sign")) == ["S", "1", "2", "3"]
      expect costs_on(tab, ["B3", "C2", "B1", "A2"]) == ["+1", "+5", "+5", "+5"]
      expect tunnel_is_on(tab, "g.cheap", 1, 2) and tunnel_is_on(tab, "g:not(.cheap)", 2, 1)
      expect_all_readable(tab)
    }
  })
}

test "on a phone, the checkpoint that you've just left shows its number, cost and tunnel" {
  play(() => {
    (runners, id) = started_on(["Ann", "Bo"], :barrel, "E6 F6 A1 K11")
    run_steps(runners, id, "F6 E5 G6 F5")
    tab = runners[0].open_tab("/races/{id}")
    tab.resize(390, 800)
    expect tab.is_visible("Your move at 10 s. Head for checkpoint 2.")
    expect costs_on(tab, ["F6"]) == ["+5"] and tunnel_is_on(tab, "g:not(.cheap)", 5, 5)
    expect_all_readable(tab)
  })
}

// The runners wander in the corner that has the checkpoints, and never finish. That brings tunnels
// of every age and kind onto and beside them, and in the end deadlines of three digits.
test "on every grid and width, nothing but a runner covers a number, whatever is around it" {
  set_time_limit(3m)
  play(() => {
    grid = each(Grid.spoon, Grid.jar, Grid.pot, Grid.barrel)
    (runners, id) = started_on(["Ann", "Bo"], grid, "A1 B2 B1 C2", order: :free)
    tabs = runners.map(runner => runner.open_tab("/races/{id}"))
    for tab in tabs { tab.set_reduced_motion(true) }
    var rng = random.new(u64(grid.side))
    for count in 0..120 {
      game = game_of(runners[0], id)
      seat = game.turn() else never
      if count % 10 == 9 {
        wait(2s)
        for width in [320, 360, 390, 480, 1280] {
          tabs[seat].resize(width, 800)
          expect_all_readable(tabs[seat])
        }
      }

      choices = grid.neighbors(game.runners[seat].square).filter(next => {
        max(next.column, next.row) <= 2 and next != game.course.checkpoints[seat]
      })

      run_steps(runners, id, choices[rng.below(choices.size)].label())
    }

    expect times_in(runners[0], id).all(seconds => seconds > 100)
  })
}

test "on a phone, no cost covers a runner, however many share its square" {
  set_time_limit(2m)
  play(() => {
    runners = ["Ann", "Bo", "Cy", "Di", "Ed", "Flo"].map(name => joined(name))
    id = derby_of(runners, "Crowd")
    runners[0].send(Server.lobby.set_grid(id, each(Grid.spoon, Grid.jar, Grid.barrel)))
    start_race(runners[0], id)

    // Each in turn steps up, to where the others are gathering.
    above = game_of(runners[0], id).course.start.toward(:up) else never
    for crowd in 1..=5 {
      run_steps(runners, id, above.label())
      tab = runners[crowd].open_tab("/races/{id}")
      tab.resize(360, 640)
      (costs, pieces) = (tab.bounding_boxes(css(".step span")), tab.bounding_boxes(css(".piece")))
      expect costs.size >= 2 and pieces.size == 6 and tab.count(css(".piece.in-reach")) == crowd
      for piece in pieces {
        expect piece.width >= 8.5 and not costs.any(cost => cost.overlaps(piece))
      }

      gathered = tab.bounding_boxes(css(".piece.in-reach"))
      for piece in gathered { expect gathered.count(other => piece.overlaps(other)) == 1 }

      tab.resize(320, 640)
      narrow_costs = tab.bounding_boxes(css(".step span"))
      for piece in tab.bounding_boxes(css(".piece")) {
        expect not narrow_costs.any(cost => cost.overlaps(piece))
      }

      tab.close()
    }
  })
}

test "on a phone, a checkpoint's deadline is clear of its number, or else is left to the list" {
  play(() => {
    (ann, bo, id) = derby()
    grid = each(Grid.spoon, Grid.jar, Grid.pot, Grid.barrel)
    ann.send(Server.lobby.set_grid(id, grid))
    ann.send(Server.lobby.place_marker(id, :start, square("A1")))
    ann.send(Server.lobby.place_marker(id, :first, square("B1")))
    start_race(ann, id)
    run_steps([ann, bo], id, "B1 A2 C1 A3")
    tab = bo.open_tab("/races/{id}")
    tab.resize(360, 640)
    expect tab.is_visible(in_row("B1", css("div", text: "Ann's, through 13 s")))
    expect tab.is_visible(css(".on-checkpoint")) == (grid.side <= 7)
    if grid.side > 7 { return }
    (marker, deadline) = (tab.bounding_box(css(".hollow")), tab.bounding_box(css(".on-checkpoint")))
    expect deadline.y + deadline.height <= marker.y + 0.3 * marker.height
  })
}
