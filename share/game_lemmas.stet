// The inductions that `replay` rests on.
part of game

// The rules leave nothing open, so the same moves give everyone the same game.
proof fn moves_decide_the_game(
  course: Course,
  runner_count: Int,
  routes: [Route],
  moves: [Move],
  one: Game,
  other: Game,
) {
  require leads_to(course, runner_count, routes, moves, one),
    leads_to(course, runner_count, routes, moves, other)
  claim identical(one, other)

  if not moves.is_empty() {
    earlier = moves[..moves.size - 1]
    prove every a: Game {
      every b: Game {
        if leads_to(course, runner_count, routes, earlier, a)
            and leads_to(course, runner_count, routes, earlier, b) {
          identical(a, b)
        }
      }
    } by {
      moves_decide_the_game(course, runner_count, routes, earlier, a, b)
    }
  }
}

// If the moves lead anywhere, then each was allowed in the game that those before it had led to.
proof fn every_move_was_allowed(
  course: Course,
  runner_count: Int,
  routes: [Route],
  moves: [Move],
  end: Game,
  at: Int,
  game: Game,
) {
  require 0 <= at < moves.size, leads_to(course, runner_count, routes, moves[..at], game)
  claim if leads_to(course, runner_count, routes, moves, end) { may_play(game, moves[at]) }

  earlier = moves[..moves.size - 1]
  prove every before: Game {
    if leads_to(course, runner_count, routes, earlier, before) {
      if at == earlier.size { identical(before, game) } else { may_play(game, moves[at]) }
    }
  } by {
    if at == earlier.size {
      moves_decide_the_game(course, runner_count, routes, earlier, before, game)
    } else {
      every_move_was_allowed(course, runner_count, routes, earlier, before, at, game)
    }
  }
}
