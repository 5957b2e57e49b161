import ./course { Order, usual_course }
import ./route { route }
import ./square { square }

// A course on the smallest grid, from labels such as "A1 C1 B1 B2", of which the first is the
// start.
pub fn course_of(labels: Str, order: Order = :numbered) -> Course {
  [start, first, second, third] = labels.words().list().map(it => square(it)) else never
  Course { grid: :spoon, start, checkpoints: [first, second, third], order }
}

// Has whoever's turn it is step to each of these squares.
pub fn run(edit game: Game, labels: Str) {
  for label in labels.words() {
    game.step(game.turn() else panic("it's over"), square(label))
  }
}

fn far_race(runner_count: Size) -> Game { Game(course_of("A1 E5 E4 E3"), runner_count) }
fn times(game: Game) -> List<Int> { game.runners.map(it => it.seconds) }

test "equal times follow seat order, and a square that's only stood on isn't cheap" {
  var game = far_race(3)
  expect game.step(1, square("B1")) fails Refusal.out_of_turn
  run(edit game, "B1 B1")
  expect times(game) == [5, 5, 0] and game.turn() == 2
}

test "a rival's tunnel takes one second, and the lowest time moves again" {
  var game = far_race(2)
  run(edit game, "B1 A2 C1 A1")
  expect times(game) == [10, 6] and game.turn() == 1
  run(edit game, "B1")
  expect times(game) == [10, 7] and game.turn() == 1
}

test "your own tunnel isn't cheap" {
  var game = far_race(2)
  run(edit game, "B1 A2 C1 A3 B1")
  expect times(game) == [15, 10]
}

test "a rival's tunnel stays cheap after you've been through it yourself" {
  var game = far_race(2)
  run(edit game, "B1 B1 C1 A1 B1 A1 B1")
  expect times(game) == [10, 9]
}

// In both of these, seat 0 leaves B1 at 5 s.
test "a tunnel is open in its eighth second, and shut in its ninth" {
  var eighth = far_race(2), ninth = far_race(2)
  run(edit eighth, "B1 B1 C1 A1 B1 A1 A2 D1")
  expect times(eighth) == [15, 13] and eighth.cost(1, square("B1")) == 1
  run(edit ninth, "B1 B1 C1 A1 B1 A1 B1 B2 D1")
  expect times(ninth) == [15, 14] and ninth.cost(1, square("B1")) == 5
}

test "a step goes one square, and stays on the grid" {
  var game = Game(course_of("E1 A5 A4 A3"), 2)
  expect game.step(0, square(each("E1", "D2", "C1", "F1"))) fails Refusal.out_of_reach
  expect game.step(each(-1, 2), square("D1")) fails Refusal.not_running
}

test "numbered checkpoints only count in order" {
  var game = Game(course_of("A1 D1 C1 B1"), 1)
  run(edit game, "B1 C1 D1")
  expect game.runners[0].reached == [true, false, false]
  run(edit game, "C1 B1")
  expect game.runners[0].status is :finished and game.is_over()
}

test "on a free course they count in any order, but only once each" {
  var game = Game(course_of("A1 D1 C1 B1", :free), 1)
  run(edit game, "B1 C1 B1 C1")
  expect game.runners[0].reached == [false, true, true]
  run(edit game, "D1")
  expect game.runners[0].status is :finished
}

test "runners with routes begin on their own starts, and checkpoints count only in their own order" {
  routes = [route("1-2-3 from A3"), route("3-2-1 from C2")]
  var game = Game(usual_course(:spoon), 2, routes)
  expect game.runners.map(it => it.square.label()) == ["A3", "C2"] and times(game) == [0, 0]
  run(edit game, "B3 D2")
  expect game.runners.all(it => not it.reached.has(true))
  run(edit game, "B2 D3 C2 D4 D2 E4")
  expect game.runners.map(it => it.reached) == [[true, false, false], [false, false, true]]
  run(edit game, "C2 D4 C3 D3 B3 C3 B3 C3 D3 C3 E3 D3 D2 E4")
  expect times(game) == [47, 43] and game.runners.all(it => it.status is :finished)
}

test "a finished runner is passed over, though their time is the lowest" {
  var game = Game(course_of("A1 B1 C1 D1"), 2)
  run(edit game, "B1 A2 C1 A3 D1 A4 A5")
  expect times(game) == [15, 20] and game.turn() == 1
  expect game.step(0, square("E1")) fails Refusal.not_running
}

test "anyone still running can drop out, but only the next to move can be taken out" {
  var game = far_race(3)
  expect game.play(Move { seat: 1, action: :take_out }) fails Refusal.out_of_turn
  game.play(Move { seat: 1, action: :drop_out })
  game.play(Move { seat: 0, action: :take_out })
  expect game.turn() == 2
  expect game.play(Move { seat: 0, action: :drop_out }) fails Refusal.not_running
}

test "the honey sets at 600 seconds" {
  var game = far_race(1)
  run(edit game, "B1 A1 ".repeat(59) + "B1")
  expect not game.is_over()
  run(edit game, "A1")
  expect times(game) == [600] and game.runners[0].status is :out_of_time
}

test "a replay makes every move, and one against the rules spoils it" {
  course = course_of("A1 E5 E4 E3")
  moves: List<Move> = [
    Move { seat: 0, action: :step(square("B1")) },
    Move { seat: 0, action: :drop_out },
    Move { seat: 1, action: :step(square("B1")) },
  ]
  game = replay(course, 2, [], moves) else never
  expect times(game) == [5, 5] and game.runners[0].status is :dropped_out
  expect replay(course, 2, [], moves + [moves[each(0, 1)]]) is none
}
