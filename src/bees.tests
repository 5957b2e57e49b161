import ../share/course { Grid, Order, usual_course }
import ../share/game { course_of, run }
import ../share/route { Layout, Route, fair_routes, race_length }

fn fly(course: Course, bee_count: Size, routes: [Route] = []) -> Game {
  var game = Game(course, bee_count, routes)
  while game.turn() is some(seat) { game.step(seat, choose_step(game, seat)) }
  game
}

test "a bee by itself takes the shortest way that the course allows" {
  expect fly(course_of("A1 E1 B1 D1"), 1).runners[0].seconds == (4 + 3 + 2) * 5
  expect fly(course_of("A1 E1 B1 D1", :free), 1).runners[0].seconds == 4 * 5
}

test "of two ways that are as short, a bee takes the tunnel" {
  var game = Game(course_of("A1 E5 E4 E3"), 2)
  (tunnel, onward) = each(("B1", "C1"), ("A2", "A3"))
  run(edit game, "{tunnel} {tunnel} {onward} A1")
  expect choose_step(game, 1).label() == tunnel
}

test "a swarm all finishes" (grid: Grid, order: Order) {
  expect fly(usual_course(grid, order), 5).runners.all(it => it.status is :finished)
}

test "bees follow their own routes, and each takes just the race's length" (
  layout: Layout,
  choices: [u8; 5],
) {
  course = layout.course()
  length = race_length(course) else return
  fair = fair_routes(course)
  game = fly(course, 5, choices.map(choice => fair[Int(choice) % fair.size]))
  for seat, bee in game.runners {
    expect bee.status is :finished and game.steps.count(step => step.seat == seat) == length
  }
}
