// Who moves when, and who has won.
import ./game { Game, Runner }

// The seats that are still running, from the next to move to the last.
pub fn turn_order(game: Game) -> List<Int> {
  seats(game)
    .filter(seat => game.runners[seat].is_running())
    .sorted_by(seat => game.runners[seat].seconds)
}

// The other seats, with the finishers first, by their times.
pub fn finishing_order(game: Game) -> List<Int> {
  seats(game)
    .filter(seat => not game.runners[seat].is_running())
    .sorted_by(seat => (game.runners[seat].status is not :finished, game.runners[seat].seconds))
}

pub fn winners(game: Game) -> List<Int> {
  seats(game).filter(seat => place(game.runners, game.runners[seat]) == 1)
}

// Equal times share a place. Nobody has one while anyone is running, since the first runner to
// finish can still be beaten by one who takes a tunnel.
pub fn place(runners: [Runner], runner: Runner) -> Int? {
  claim (result is not none)
    == (runner.status is :finished and every other in runners { other.status is not :running })
  claim if result is some(rank) {
    (rank == 1) == (every other in runners {
      other.status is not :finished or runner.seconds <= other.seconds
    })
  }

  if runner.status is not :finished or runners.any(other => other.is_running()) { return none }
  1 + runners.count(other => other.status is :finished and other.seconds < runner.seconds)
}

fn seats(game: Game) -> List<Int> { List.filled_by(game.runners.size, seat => seat) }
