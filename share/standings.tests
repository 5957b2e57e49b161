import ./game { Move, course_of, run }

test "equal times share a place, and a quick exit doesn't get one" {
  var game = Game(course_of("A1 B1 C1 D1"), 4)
  game.play(Move { seat: 3, action: :drop_out })
  run(edit game, "A2 B1 B1 A1 C1 C1 B1 C1 D1 D1")
  expect turn_order(game) == [0] and winners(game).is_empty()
  run(edit game, "D1")
  expect game.runners.map(it => it.seconds) == [17, 15, 15, 0]
  expect game.runners.map(it => place(game.runners, it) else 0) == [3, 1, 1, 0]
  expect finishing_order(game) == [1, 2, 0, 3] and winners(game) == [1, 2]
}

test "a finisher's score isn't final until they have a place" {
  var game = Game(course_of("A1 B1 C1 D1"), 3)
  game.play(Move { seat: 2, action: :drop_out })
  run(edit game, "B1 B1 C1 C1 D1")
  dropped = Score { seat: 2, seconds: 0, place: none }
  expect final_scores(game) == [dropped]
  run(edit game, "C2")
  expect final_scores(game) == [Score { seat: 0, seconds: 15, place: 1 }, dropped]
}
