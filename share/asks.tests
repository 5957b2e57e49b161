import ./game { Move, course_of, run }

expect [0, 1, 2, 3, 4, 5].map(count => asks_needed(count)) == [2, 2, 2, 2, 3, 3]

test "a finisher has a say, but not the next mover, a bee, or anyone who is out" {
  players: List<Player> = [
    :person("ann"), :person("bo"), :person("cy"), :person("di"), :person("ed"), :bee("Bumble"),
  ]
  var game = Game(course_of("A1 B1 C1 D1"), 6)
  expect seats_with_say(game, players) == [1, 2, 3, 4]
  game.play(Move { seat: 0, action: :take_out })
  game.play(Move { seat: 4, action: :drop_out })
  run(edit game, "B1 B1 B1 B1 C1 C1 C1 C1 D1")
  expect game.runners[1].status is :finished and game.turn() == 2
  expect seats_with_say(game, players) == [1, 3]
}
