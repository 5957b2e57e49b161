// A small square may have to show a checkpoint's number, a tunnel and a cost, all at once.
import random
import test_tabs { BoundingBox, BrowserTab, css }
import server/scenarios { wait }
import ../share/course { Grid }
import ./helpers/requests { game_of, run_steps, times_in }
import ./helpers/setups { started_on }
import ./main { play }

with scenarios, test_tabs

fn boxes(tab: BrowserTab, selector: Str) -> List<BoundingBox> {
  if tab.is_visible(css(selector)) { tab.bounding_boxes(css(selector)) } else { [] }
}

fn shared_area(one: BoundingBox, other: BoundingBox) -> F64 {
  across = min(one.x + one.width, other.x + other.width) - max(one.x, other.x)
  down = min(one.y + one.height, other.y + other.height) - max(one.y, other.y)
  max(across, 0.0) * max(down, 0.0)
}

// The share of a box that's under these others.
fn covered(box: BoundingBox, others: [BoundingBox]) -> F64 {
  others.sum(other => shared_area(box, other)) / (box.width * box.height)
}

fn expect_all_readable(tab: BrowserTab) {
  (costs, deadlines) = (boxes(tab, ".step span"), boxes(tab, ".deadline"))
  (tunnels, pieces) = (boxes(tab, ".tunnels circle"), boxes(tab, ".piece"))
  for number in boxes(tab, ".marker:not(.start) .sign") {
    expect covered(number, costs + deadlines) == 0.0 and number.height >= 11.0
    for tunnel in tunnels.filter(it => it.overlaps(number)) {
      expect covered(tunnel, costs + deadlines) < 0.4
    }
  }

  for cost in costs {
    expect covered(cost, deadlines + pieces) < 0.01 and cost.height >= 9.0
  }
}

fn costs_on(tab: BrowserTab, steps: [Str]) -> List<Text> {
  steps.map(step => tab.texts(css(`.step[aria-label^="Step to ` + step + `,"]`)).join(""))
}

// Columns and rows count from 0.
fn tunnel_is_on(tab: BrowserTab, kind: Str, column: Int, row: Int) -> Bool {
  tab.is_visible(css(".tunnels {kind} circle[cx='{column}'][cy='{row}']"))
}

test "on a phone, the checkpoints beside you show their numbers, costs and tunnels" {
  play(() => {
    (runners, id) = started_on(["Ann", "Bo"], each(Grid.barrel, Grid.pot), "B2 C2 B3 B1")
    run_steps(runners, id, "C2 B3 B2 B2")
    tab = runners[0].open_tab("/races/{id}")
    for width in [390, 320] {
      tab.resize(width, 800)
      expect tab.is_visible("Your move at 6 s. Head for checkpoint 2.")
      expect tab.texts(css(".sign")) == ["S", "1", "2", "3"]
      expect costs_on(tab, ["B3", "C2", "B1", "A2"]) == ["+1", "+5", "+5", "+5"]
      expect tunnel_is_on(tab, "g.cheap", 1, 2) and tunnel_is_on(tab, "g:not(.cheap)", 2, 1)
      expect_all_readable(tab)
    }
  })
}

test "on a phone, the checkpoint that you've just left shows its number, cost and tunnel" {
  play(() => {
    (runners, id) = started_on(["Ann", "Bo"], :barrel, "E6 F6 A1 K11")
    run_steps(runners, id, "F6 E5 G6 F5")
    tab = runners[0].open_tab("/races/{id}")
    tab.resize(390, 800)
    expect tab.is_visible("Your move at 10 s. Head for checkpoint 2.")
    expect costs_on(tab, ["F6"]) == ["+5"] and tunnel_is_on(tab, "g:not(.cheap)", 5, 5)
    expect_all_readable(tab)
  })
}

// The runners wander in the corner that has the checkpoints, and never finish. That brings tunnels
// of every age and kind onto and beside them, and in the end deadlines of three digits.
test "on every grid and width, nothing but a runner covers a number, whatever is around it" {
  set_time_limit(3m)
  play(() => {
    grid = each(Grid.spoon, Grid.jar, Grid.pot, Grid.barrel)
    (runners, id) = started_on(["Ann", "Bo"], grid, "A1 B2 B1 C2", order: :free)
    tabs = runners.map(runner => runner.open_tab("/races/{id}"))
    for tab in tabs { tab.set_reduced_motion(true) }
    var rng = random.new(u64(grid.side))
    for count in 0..120 {
      game = game_of(runners[0], id)
      seat = game.turn() else never
      if count % 10 == 9 {
        wait(2s)
        for width in [320, 360, 390, 480, 1280] {
          tabs[seat].resize(width, 800)
          expect_all_readable(tabs[seat])
        }
      }

      choices = grid.neighbors(game.runners[seat].square).filter(next => {
        max(next.column, next.row) <= 2 and next != game.course.checkpoints[seat]
      })

      run_steps(runners, id, choices[rng.below(choices.size)].label())
    }

    expect times_in(runners[0], id).all(seconds => seconds > 100)
  })
}
