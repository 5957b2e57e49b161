// The rules of the race. A Game can only be changed by these methods, and none of them is told the
// real time. Runners are known by their seats, which count from 0.
import ./course { Course, checkpoint_count }
import ./route { Route, Sequence }
import ./square { Square }

part game_lemmas

pub const fresh_seconds = 5
pub const tunnel_seconds = 1

// How many game seconds a tunnel stays open.
pub const tunnel_life = 8

// A runner whose clock gets here without finishing is out.
pub const time_limit = 600

pub type Status = running | finished | dropped_out | taken_out | out_of_time

pub data Runner {
  route: Route?,  // none if everyone shares the course's start and order
  square: Square,
  seconds: Int = 0,
  reached: [Bool; checkpoint_count] = [false; checkpoint_count],
  status: Status = :running,
}

pub fn Runner.is_running(self) -> Bool { @status is :running }

pub fn Runner.sequence(self) -> Sequence { @route?.order else :one_two_three }

// The first in their order that they haven't reached.
pub fn Runner.next_checkpoint(self) -> Int? {
  @sequence().checkpoints().first_where(it => not @reached[it])
}

// Whether stepping on this checkpoint would count.
pub fn Runner.is_due_at(self, course: Course, checkpoint: Int) -> Bool {
  if course.order is :free { not @reached[checkpoint] } else { @next_checkpoint() == checkpoint }
}

// `left_at` is the runner's time as the step began, and `seconds` is how long it took.
pub data Step { seat: Int, from: Square, to: Square, left_at: Int, seconds: Int }

pub type Game {
  pub readonly course: Course,
  // in seat order, or empty if the runners have none of their own
  pub readonly routes: List<Route>,
  pub readonly runners: List<Runner>,
  pub readonly steps: List<Step> = [],
}
  // A runner's time is the sum of their own steps.
  claim every seat in 0..@runners.size {
    @runners[seat].seconds == @steps.sum(step => if step.seat == seat { step.seconds } else { 0 })
  }
  // A runner has finished exactly when they've reached all three checkpoints.
  claim every runner in @runners {
    (runner.status is :finished) == (runner.reached[0] and runner.reached[1] and runner.reached[2])
  }
  claim every runner in @runners {
    if runner.status is :running { runner.seconds < 600 }
  }
  // Game time never runs backward, so nobody meets a tunnel from their own future.
  claim every later in 0..@steps.size {
    every earlier in 0..later { @steps[earlier].left_at <= @steps[later].left_at }
  }
  claim every runner in @runners {
    if runner.status is :running {
      every step in @steps { step.left_at <= runner.seconds }
    }
  }
  // Each runner stands where their latest step ended, so no tunnel is left where nobody has been.
  claim every seat in 0..@runners.size {
    @runners[seat].square == square_after(start_of(@course, @routes, seat), @steps, seat)
  }
  claim every at, step in @steps {
    step.from == square_after(start_of(@course, @routes, step.seat), @steps[..at], step.seat)
  }
  // Each runner keeps the route that they set out on.
  claim every seat, runner in @runners { runner.route == @routes.get(seat) }
  // No step is free, or is made by a runner who isn't in the race.
  claim every step in @steps {
    0 <= step.seat < @runners.size and (step.seconds == 1 or step.seconds == 5)
  }
  // Nobody makes more than 600 steps, so a race can't go on forever.
  claim every seat, runner in @runners {
    @steps.count(step => step.seat == seat) <= min(runner.seconds, 600)
  }

// Where these steps leave a runner.
spec fn square_after(start: Square, steps: [Step], seat: Int) -> Square {
  last = steps.last() else return start
  if last.seat == seat { last.to } else { square_after(start, steps[..steps.size - 1], seat) }
}

spec fn start_of(course: Course, routes: [Route], seat: Int) -> Square {
  if routes.get(seat) is some(own) { own.start } else { course.start }
}

pub fn Game.new(course: Course, runner_count: Size, routes: [Route] = []) -> Game {
  claim is_new(result, course, runner_count, routes)

  runners = List.filled_by(runner_count, seat => {
    own = routes.get(seat)
    Runner { route: own, square: own?.start else course.start }
  })

  Game { course, routes, runners }
}

spec fn is_new(game: Game, course: Course, runner_count: Int, routes: [Route]) -> Bool {
  game.course == course
    and game.routes == routes
    and game.steps.is_empty()
    and game.runners.size == runner_count
    and every seat, runner in game.runners {
      runner.square == start_of(course, routes, seat)
        and runner.seconds == 0
        and runner.status is :running
        and every is_reached in runner.reached { not is_reached }
    }
}

// The seat that moves next, or none if the race is over.
pub fn Game.turn(self) -> Int? {
  claim (result is none) == (every runner in @runners { runner.status is not :running })
  claim if result is some(next) { 0 <= next < @runners.size and goes_first(@runners, next) }

  var lowest: Int? = none
  for seat, runner in @runners {
    if not runner.is_running() { continue }
    if lowest is some(other) and @runners[other].seconds <= runner.seconds { continue }
    lowest = seat
  }

  lowest
}

// "Only the unfinished runner with the lowest time may move, with ties following seat order."
spec fn goes_first(runners: [Runner], seat: Int) -> Bool {
  runners.get(seat) is some(runner)
    and runner.status is :running
    and every other in 0..runners.size {
      if runners[other].status is :running {
        runner.seconds < runners[other].seconds
          or (runner.seconds == runners[other].seconds and seat <= other)
      }
    }
}

pub fn Game.is_over(self) -> Bool { @turn() is none }

// How long it would take this runner to enter a square, at the time on their own clock.
pub fn Game.cost(self, seat: Int, square: Square) -> Int {
  require 0 <= seat < @runners.size and @runners[seat].is_running()
  claim result == if has_rival_tunnel(self, seat, square) { 1 } else { 5 }

  now = @runners[seat].seconds
  for step in reverse @steps {
    if now - step.left_at > tunnel_life { break }  // Every earlier tunnel has shut too.
    if step.from == square and step.seat != seat { return tunnel_seconds }
  }

  fresh_seconds
}

// "Another runner left it within the previous eight game seconds."
pub spec fn has_rival_tunnel(game: Game, seat: Int, square: Square) -> Bool {
  game.runners.get(seat) is some(runner) and any step in game.steps {
    step.from == square and step.seat != seat and 0 <= runner.seconds - step.left_at <= 8
  }
}

pub type Refusal = not_running | out_of_turn | out_of_reach

pub fn Game.step(edit self, seat: Int, to: Square) {
  claim succeeds == may_step(old self, seat, to)
  claim if fails { identical(self, old self) } else { is_step(old self, self, seat, to) }

  var runner = @running(seat)
  if @turn() != seat { fail Refusal.out_of_turn }
  if runner.square.distance(to) != 1 or not @course.grid.has(to) { fail Refusal.out_of_reach }

  seconds = @cost(seat, to)
  @steps.push(Step { seat, from: runner.square, to, left_at: runner.seconds, seconds })
  runner.arrive(@course, to, seconds)
  @runners[seat] = runner
}

spec fn may_step(game: Game, seat: Int, to: Square) -> Bool {
  goes_first(game.runners, seat)
    and are_side_by_side(game.runners[seat].square, to)
    and max(to.column, to.row) < game.course.grid.side
}

// All that a step changes. The tunnel rule reads the record of steps, so this pins that down too.
spec fn is_step(before: Game, after: Game, seat: Int, to: Square) -> Bool {
  was = before.runners.get(seat) else return false
  now = after.runners.get(seat) else return false
  seconds = if has_rival_tunnel(before, seat, to) { 1 } else { 5 }
  step = Step { seat, from: was.square, to, left_at: was.seconds, seconds }
  changes_only(before, after, seat)
    and identical(after.steps, before.steps + [step])
    and now.square == to
    and now.seconds == was.seconds + seconds
    and gains_only_due_checkpoint(before.course, was, now)
    and now.status == status_after_step(now)
}

spec fn changes_only(before: Game, after: Game, seat: Int) -> Bool {
  after.course == before.course
    and after.routes == before.routes
    and after.runners.size == before.runners.size
    and every other in 0..before.runners.size {
      other == seat or after.runners[other] == before.runners[other]
    }
}

// A checkpoint is never lost, and is gained just by stepping on it when it's due.
spec fn gains_only_due_checkpoint(course: Course, was: Runner, now: Runner) -> Bool {
  every at in 0..3 {
    now.reached[at]
      == (was.reached[at]
        or (course.checkpoints[at] == now.square
          and (course.order is :free or has_those_before(was, at))))
  }
}

// "Checkpoints count only in their own order", which without a route is 1, 2, then 3.
spec fn has_those_before(runner: Runner, checkpoint: Int) -> Bool {
  (first, second) = if runner.route is some(own) {
    (own.order.first, own.order.second)
  } else {
    (0, 1)
  }

  checkpoint == first
    or (runner.reached[first] and (checkpoint == second or runner.reached[second]))
}

spec fn status_after_step(runner: Runner) -> Status {
  if runner.reached[0] and runner.reached[1] and runner.reached[2] { return :finished }
  if runner.seconds >= 600 { :out_of_time } else { :running }
}

spec fn are_side_by_side(one: Square, other: Square) -> Bool {
  (one.row == other.row and (one.column == other.column + 1 or other.column == one.column + 1))
    or (one.column == other.column and (one.row == other.row + 1 or other.row == one.row + 1))
}

fn Runner.arrive(edit self, course: Course, to: Square, seconds: Int) {
  claim gains_only_due_checkpoint(course, old self, self)

  @square = to
  @seconds += seconds
  if course.checkpoints.find(to) is some(checkpoint) and @is_due_at(course, checkpoint) {
    @reached[checkpoint] = true
  }

  if not @reached.has(false) {
    @status = :finished
  } else if @seconds >= time_limit {
    @status = :out_of_time
  }
}

fn Game.running(self, seat: Int) -> Runner {
  if @runners.get(seat) is some(runner) and runner.is_running() { return runner }
  fail Refusal.not_running
}

// A race is saved as its moves, and a Game is worked out from them. Who may take a runner out is
// the server's to say, so a take-out that a host once made alone still replays.
pub data Move { seat: Int, action: Action }
pub type Action = step(to: Square) | drop_out | take_out

pub fn Game.play(edit self, move: Move) {
  claim succeeds == may_play(old self, move)
  claim if fails { identical(self, old self) } else { is_move(old self, self, move) }

  // Nobody's move changes another runner, and a runner's result is final.
  claim changes_only(old self, self, move.seat)
  claim every seat, runner in old @runners { runner.status is :running or @runners[seat] == runner }

  runner = @running(move.seat)
  match move.action {
    :step(to) => @step(move.seat, to)
    :drop_out => @runners[move.seat] = Runner { ..runner, status: :dropped_out }
    :take_out if @turn() != move.seat => fail Refusal.out_of_turn
    :take_out => @runners[move.seat] = Runner { ..runner, status: :taken_out }
  }
}

pub spec fn may_play(game: Game, move: Move) -> Bool {
  match move.action {
    :step(to) => may_step(game, move.seat, to)
    :drop_out => game.runners.get(move.seat) is some(runner) and runner.status is :running
    :take_out => goes_first(game.runners, move.seat)
  }
}

pub spec fn is_move(before: Game, after: Game, move: Move) -> Bool {
  match move.action {
    :step(to) => is_step(before, after, move.seat, to)
    :drop_out => is_exit(before, after, move.seat, :dropped_out)
    :take_out => is_exit(before, after, move.seat, :taken_out)
  }
}

// Leaving changes the runner's status and nothing else, so it opens no tunnel.
spec fn is_exit(before: Game, after: Game, seat: Int, status: Status) -> Bool {
  was = before.runners.get(seat) else return false
  changes_only(before, after, seat)
    and identical(after.steps, before.steps)
    and after.runners[seat] == Runner { ..was, status }
}

// This is none if any of the moves is against the rules.
pub fn replay(course: Course, runner_count: Size, routes: [Route], moves: [Move]) -> Game? {
  claim if result is some(game) {
    leads_to(course, runner_count, routes, moves, game)
  } else {
    any at in 0..moves.size {
      any game: Game {
        leads_to(course, runner_count, routes, moves[..at], game) and not may_play(game, moves[at])
      }
    }
  }

  // Fair moves are never refused, and no other game fits them.
  claim every game: Game {
    if leads_to(course, runner_count, routes, moves, game) { identical(result, some(game)) }
  }

  var game = Game(course, runner_count, routes)
  for at, move in moves {
    invariant leads_to(course, runner_count, routes, moves[..at], game)

    game.play(move) catch _ {
      prove every end: Game { not leads_to(course, runner_count, routes, moves, end) } by {
        every_move_was_allowed(course, runner_count, routes, moves, end, at, game)
      }

      return none
    }
  }

  prove every end: Game {
    if leads_to(course, runner_count, routes, moves, end) { identical(game, end) }
  } by {
    moves_decide_the_game(course, runner_count, routes, moves, game, end)
  }

  game
}

// Whether each of these moves is allowed in its turn, and together they take a new game to `game`.
pub spec fn leads_to(
  course: Course,
  runner_count: Int,
  routes: [Route],
  moves: [Move],
  game: Game,
) -> Bool {
  claim if result {
    game.course == course and game.runners.size == runner_count and game.routes == routes
  }

  last = moves.last() else return is_new(game, course, runner_count, routes)
  any before: Game {
    leads_to(course, runner_count, routes, moves[..moves.size - 1], before)
      and may_play(before, last)
      and is_move(before, game, last)
  }
}
