// Who moves when, and who has won.
import ./game { Game, Move, Runner, Status, is_move, may_play }

// The seats that are still running, from the next to move to the last.
pub fn turn_order(game: Game) -> List<Int> {
  claim every seat: Int {
    result.has(seat) == (status_of(game, seat) is some(:running))
  }

  claim every later in 0..result.size {
    every earlier in 0..later { is_ahead(game, result[earlier], result[later]) }
  }

  // The runner at the top is the one who may move.
  claim result.first() == game.turn()

  seats(game)
    .filter(seat => game.runners[seat].is_running())
    .sorted_by(seat => game.runners[seat].seconds)
}

// The other seats, with the finishers first, by their times.
pub fn finishing_order(game: Game) -> List<Int> {
  claim every seat: Int {
    result.has(seat) == (status_of(game, seat) is some(status) and status is not :running)
  }

  claim every later in 0..result.size {
    every earlier in 0..later {
      if has_finished(game, result[earlier]) == has_finished(game, result[later]) {
        is_ahead(game, result[earlier], result[later])
      } else {
        has_finished(game, result[earlier])
      }
    }
  }

  seats(game)
    .filter(seat => not game.runners[seat].is_running())
    .sorted_by(seat => (game.runners[seat].status is not :finished, game.runners[seat].seconds))
}

// In seat order.
pub fn winners(game: Game) -> List<Int> {
  claim every seat: Int { result.has(seat) == has_won(game, seat) }
  claim every at in 1..result.size { result[at - 1] < result[at] }

  seats(game).filter(seat => place(game.runners, game.runners[seat]) == 1)
}

// Equal times share a place. A finisher waits for theirs while a runner with a lower clock could
// still beat or equal their time. One whose clock is the same can't, since no step is free.
pub fn place(runners: [Runner], runner: Runner) -> Int? {
  claim (result is not none) == (runner.status is :finished and is_out_of_reach(runners, runner))
  claim if result is some(rank) {
    (rank == 1) == (every other in runners {
      other.status is not :finished or runner.seconds <= other.seconds
    })
  }

  // After two who share first place, the next is third.
  claim if result is some(rank) {
    rank - 1 == runners.count(other => other.status is :finished and other.seconds < runner.seconds)
  }

  if runner.status is not :finished { return none }
  if runners.any(other => other.is_running() and other.seconds < runner.seconds) { return none }
  1 + runners.count(other => other.status is :finished and other.seconds < runner.seconds)
}

// Nobody is placed behind a slower runner, or level with one, and no place is past the last.
pub proof fn places_follow_times(runners: [Runner], one: Runner, other: Runner) {
  require runners.has(one), runners.has(other)
  claim if place(runners, one) is some(mine) and place(runners, other) is some(theirs) {
    (mine < theirs) == (one.seconds < other.seconds)
      and 1 <= mine <= runners.count(runner => runner.status is :finished)
  }
}

// Whatever move comes next, a place that has been given stays, and nobody joins the winners.
pub proof fn places_never_change(before: Game, move: Move, after: Game, seat: Int) {
  require may_play(before, move), is_move(before, after, move), 0 <= seat < before.runners.size
  claim if place(before.runners, before.runners[seat]) is some(rank) {
    place(after.runners, after.runners[seat]) == rank
  }

  claim if any winner: Int { has_won(before, winner) } {
    has_won(after, seat) == has_won(before, seat)
  }
}

// A runner's time and place, once neither can change. Someone who didn't finish has no place.
pub data Score { seat: Int, seconds: Int, place: Int? }

// Has a score for each runner who is out or has a place, which is everyone once the race is over.
pub fn final_scores(game: Game) -> List<Score> {
  claim every score in result {
    game.runners.get(score.seat) is some(runner)
      and score.seconds == runner.seconds
      and score.place == place(game.runners, runner)
  }

  claim every seat, runner in game.runners {
    result.any(score => score.seat == seat)
      == (runner.status is not :running
        and (runner.status is not :finished or is_out_of_reach(game.runners, runner)))
  }

  seats(game).filter_map(seat => {
    runner = game.runners[seat]
    rank = place(game.runners, runner)
    if runner.is_running() or (runner.status is :finished and rank is none) { return none }
    Score { seat, seconds: runner.seconds, place: rank }
  })
}

spec fn status_of(game: Game, seat: Int) -> Status? { game.runners.get(seat)?.status }
spec fn has_finished(game: Game, seat: Int) -> Bool { status_of(game, seat) is some(:finished) }

// The lower time is ahead, and of equal times, the earlier seat.
spec fn is_ahead(game: Game, seat: Int, other: Int) -> Bool {
  mine = game.runners.get(seat)?.seconds else return false
  theirs = game.runners.get(other)?.seconds else return false
  mine < theirs or (mine == theirs and seat < other)
}

// "The lowest time through all the checkpoints wins."
spec fn has_won(game: Game, seat: Int) -> Bool {
  has_finished(game, seat)
    and is_out_of_reach(game.runners, game.runners[seat])
    and every other in game.runners {
      other.status is not :finished or game.runners[seat].seconds <= other.seconds
    }
}

// "No runner who is still running has a clock below that finisher's time."
spec fn is_out_of_reach(runners: [Runner], finisher: Runner) -> Bool {
  not any other in runners {
    other.status is :running and other.seconds < finisher.seconds
  }
}

fn seats(game: Game) -> List<Int> { List.filled_by(game.runners.size, seat => seat) }
