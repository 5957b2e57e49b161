import ./game { Move, course_of, run }

test "equal times share a place, and a quick exit doesn't get one" {
  var game = Game(course_of("A1 B1 C1 D1"), 4)
  game.play(Move { seat: 3, action: :drop_out })
  run(edit game, "A2 B1 B1 A1 C1 C1 B1 C1 D1 D1")
  expect turn_order(game) == [0] and winners(game).is_empty()
  run(edit game, "D1")
  expect game.runners.map(it => it.seconds) == [17, 15, 15, 0]
  expect game.runners.map(it => place(game.runners, it) else 0) == [3, 1, 1, 0]
  expect finishing_order(game) == [1, 2, 0, 3] and winners(game) == [1, 2]
}
