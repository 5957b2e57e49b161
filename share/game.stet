// The rules of the race. A Game can only be changed by these methods, and none of them is told the
// real time. Runners are known by their seats, which count from 0.
import ./course { Course, checkpoint_count }
import ./square { Square }

pub const fresh_seconds = 5
pub const tunnel_seconds = 1

// How many game seconds a tunnel stays open.
pub const tunnel_life = 8

// A runner whose clock gets here without finishing is out.
pub const time_limit = 600

pub type Status = running | finished | dropped_out | taken_out | out_of_time

pub data Runner {
  square: Square,
  seconds: Int = 0,
  reached: [Bool; checkpoint_count] = [false; checkpoint_count],
  status: Status = :running,
}

pub fn Runner.is_running(self) -> Bool { @status is :running }

// Whether stepping on this checkpoint would count.
pub fn Runner.is_due_at(self, course: Course, checkpoint: Int) -> Bool {
  not @reached[checkpoint]
    and (course.order is :free or checkpoint == 0 or @reached[checkpoint - 1])
}

// `left_at` is the runner's time as the step began, and `seconds` is how long it took.
pub data Step { seat: Int, from: Square, to: Square, left_at: Int, seconds: Int }

pub type Game {
  pub readonly course: Course,
  pub readonly runners: List<Runner>,
  pub readonly steps: List<Step> = [],
}
  // A runner's time is the sum of their own steps.
  claim every seat in 0..@runners.size {
    @runners[seat].seconds == @steps.sum(step => if step.seat == seat { step.seconds } else { 0 })
  }
  // A runner has finished exactly when they've reached all three checkpoints.
  claim every runner in @runners {
    (runner.status is :finished) == (runner.reached[0] and runner.reached[1] and runner.reached[2])
  }
  claim every runner in @runners {
    if runner.status is :running { runner.seconds < 600 }
  }
  // Game time never runs backward, so nobody meets a tunnel from their own future.
  claim every later in 0..@steps.size {
    every earlier in 0..later { @steps[earlier].left_at <= @steps[later].left_at }
  }
  claim every runner in @runners {
    if runner.status is :running {
      every step in @steps { step.left_at <= runner.seconds }
    }
  }

pub fn Game.new(course: Course, runner_count: Size) -> Game {
  Game { course, runners: List.filled(runner_count, Runner { square: course.start }) }
}

// The seat that moves next, or none if the race is over.
pub fn Game.turn(self) -> Int? {
  claim (result is none) == (every runner in @runners { runner.status is not :running })
  claim if result is some(next) { 0 <= next < @runners.size and goes_first(@runners, next) }

  var lowest: Int? = none
  for seat, runner in @runners {
    if not runner.is_running() { continue }
    if lowest is some(other) and @runners[other].seconds <= runner.seconds { continue }
    lowest = seat
  }

  lowest
}

// "Only the unfinished runner with the lowest time may move, with ties following seat order."
spec fn goes_first(runners: [Runner], seat: Int) -> Bool {
  runners.get(seat) is some(runner)
    and runner.status is :running
    and every other in 0..runners.size {
      if runners[other].status is :running {
        runner.seconds < runners[other].seconds
          or (runner.seconds == runners[other].seconds and seat <= other)
      }
    }
}

pub fn Game.is_over(self) -> Bool { @turn() is none }

// How long it would take this runner to enter a square, at the time on their own clock.
pub fn Game.cost(self, seat: Int, square: Square) -> Int {
  require 0 <= seat < @runners.size and @runners[seat].is_running()
  claim result == if has_rival_tunnel(self, seat, square) { 1 } else { 5 }

  now = @runners[seat].seconds
  for step in reverse @steps {
    if now - step.left_at > tunnel_life { break }  // Every earlier tunnel has shut too.
    if step.from == square and step.seat != seat { return tunnel_seconds }
  }

  fresh_seconds
}

// "Another runner left it within the previous eight game seconds."
spec fn has_rival_tunnel(game: Game, seat: Int, square: Square) -> Bool {
  game.runners.get(seat) is some(runner) and any step in game.steps {
    step.from == square and step.seat != seat and 0 <= runner.seconds - step.left_at <= 8
  }
}

pub type Refusal = not_running | out_of_turn | out_of_reach

pub fn Game.step(edit self, seat: Int, to: Square) {
  spec before = old self
  claim succeeds
    == (goes_first(before.runners, seat)
      and are_side_by_side(before.runners[seat].square, to)
      and max(to.column, to.row) < @course.grid.side)
  claim if fails { identical(self, before) }
  claim @runners.size == before.runners.size
  claim every other in 0..@runners.size {
    other == seat or @runners[other] == before.runners[other]
  }

  claim if succeeds {
    @runners[seat].square == to
      and @runners[seat].seconds - before.runners[seat].seconds
        == (if has_rival_tunnel(before, seat, to) { 1 } else { 5 })
  }

  var runner = @running(seat)
  if @turn() != seat { fail Refusal.out_of_turn }
  if runner.square.distance(to) != 1 or not @course.grid.has(to) { fail Refusal.out_of_reach }

  seconds = @cost(seat, to)
  @steps.push(Step { seat, from: runner.square, to, left_at: runner.seconds, seconds })
  runner.arrive(@course, to, seconds)
  @runners[seat] = runner
}

spec fn are_side_by_side(one: Square, other: Square) -> Bool {
  (one.row == other.row and (one.column == other.column + 1 or other.column == one.column + 1))
    or (one.column == other.column and (one.row == other.row + 1 or other.row == one.row + 1))
}

fn Runner.arrive(edit self, course: Course, to: Square, seconds: Int) {
  // A checkpoint is never lost, and is gained just by stepping on it when it's due.
  claim every at in 0..3 {
    @reached[at]
      == ((old @reached)[at]
        or (course.checkpoints[at] == to
          and (course.order is :free or at == 0 or (old @reached)[at - 1])))
  }

  @square = to
  @seconds += seconds
  if course.checkpoints.find(to) is some(checkpoint) and @is_due_at(course, checkpoint) {
    @reached[checkpoint] = true
  }

  if not @reached.has(false) {
    @status = :finished
  } else if @seconds >= time_limit {
    @status = :out_of_time
  }
}

fn Game.running(self, seat: Int) -> Runner {
  if @runners.get(seat) is some(runner) and runner.is_running() { return runner }
  fail Refusal.not_running
}

// A race is saved as its moves, and everything else is worked out from them.
pub data Move { seat: Int, action: Action }
pub type Action = step(to: Square) | drop_out | take_out

pub fn Game.play(edit self, move: Move) {
  runner = @running(move.seat)
  match move.action {
    :step(to) => @step(move.seat, to)
    :drop_out => @runners[move.seat] = Runner { ..runner, status: :dropped_out }
    :take_out if @turn() != move.seat => fail Refusal.out_of_turn
    :take_out => @runners[move.seat] = Runner { ..runner, status: :taken_out }
  }
}

// This is none if any of the moves is against the rules.
pub fn replay(course: Course, runner_count: Size, moves: [Move]) -> Game? {
  var game = Game(course, runner_count)
  for move in moves {
    game.play(move) catch _ { return none }
  }

  game
}
