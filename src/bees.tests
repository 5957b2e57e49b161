import ../share/course { Grid, Order, usual_course }
import ../share/game { course_of, run }

fn fly(course: Course, bee_count: Size) -> Game {
  var game = Game(course, bee_count)
  while game.turn() is some(seat) { game.step(seat, choose_step(game, seat)) }
  game
}

test "a bee by itself takes the shortest way that the course allows" {
  expect fly(course_of("A1 E1 B1 D1"), 1).runners[0].seconds == (4 + 3 + 2) * 5
  expect fly(course_of("A1 E1 B1 D1", :free), 1).runners[0].seconds == 4 * 5
}

test "of two ways that are as short, a bee takes the tunnel" {
  var game = Game(course_of("A1 E5 E4 E3"), 2)
  (tunnel, onward) = each(("B1", "C1"), ("A2", "A3"))
  run(edit game, "{tunnel} {tunnel} {onward} A1")
  expect choose_step(game, 1).label() == tunnel
}

test "a swarm all finishes" (grid: Grid, order: Order) {
  expect fly(usual_course(grid, order), 5).runners.all(it => it.status is :finished)
}
