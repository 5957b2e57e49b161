import ./game { course_of, run }
import ./square { square }
import ./standings { turn_order }

test "a square that both have left is shown with the rival's deadline" {
  var game = Game(course_of("A1 E5 E4 E3"), 2)
  run(edit game, "B1 A2 A1 A1 A2")
  deadlines = [0, 1].map(
    seat => open_tunnels(game, seat).first_where(it => it.square == square("A1"))?.open_through
      else 0
  )
  expect deadlines == [8, 14]
}

// The model ticks one clock a second at a time, and lets each runner move when it reaches theirs.
test "turns, times and tunnels match a ticking clock" (choices: [u8; 40]) {
  var game = Game(course_of("C3 A1 E5 A5"), 3), times = [0, 0, 0], clock = 0, made = 0
  var holes = List<(Square, Int, Int)>()  // a square, who left it, and its age
  while made < choices.size and game.runners.all(it => it.is_running()) {
    seat = times.find(clock) else {
      clock += 1
      holes = holes.map(((hole, by, age)) => (hole, by, age + 1)).filter(it => it.2 < 9)
      continue
    }

    expect game.turn() == seat and turn_order(game)[0] == seat
    cheap = holes.filter(it => it.1 != seat).map(it => it.0)
    shown = open_tunnels(game, seat)
    expect Set.of(shown.map(it => it.square)) == Set.of(holes.map(it => it.0))
    expect shown.all(it => it.is_cheap == cheap.has(it.square))

    here = game.runners[seat].square
    neighbors = game.course.grid.neighbors(here)
    to = neighbors[Int(choices[made]) % neighbors.size]
    game.step(seat, to)
    holes.push((here, seat, 0))
    times[seat] += if cheap.has(to) { 1 } else { 5 }
    made += 1
    expect game.runners.map(it => it.seconds) == times
  }
}
