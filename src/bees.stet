// How the server's own runners choose their steps.
import ../share/course { Course, checkpoint_count }
import ../share/game { Game, Runner, fresh_seconds }
import ../share/square { Square }

pub const names: List<Text> = ["Bumble", "Clover", "Nectar", "Pollen", "Waggle"]

// A bee takes a shortest way to the finish, through a tunnel if there's one on it.
pub fn choose_step(game: Game, seat: Int) -> Square {
  runner = game.runners[seat]
  var choices = game.course.grid.neighbors(runner.square)

  // Bees in neighboring seats settle ties differently, so that they don't all fly as one.
  if seat % 2 == 1 { choices.reverse() }
  best = choices.min_by(square => {
    game.cost(seat, square) + fresh_seconds * steps_left(game.course, Runner { ..runner, square })
  })

  best else panic("every square has a neighbor")
}

// The fewest steps in which this runner could finish.
// allow(may-not-terminate): each call reaches one more of the three checkpoints.
fn steps_left(course: Course, runner: Runner) -> Int {
  var lengths = List<Int>()
  for checkpoint in 0..checkpoint_count {
    if not runner.is_due_at(course, checkpoint) { continue }
    var there = Runner { ..runner, square: course.checkpoints[checkpoint] }
    there.reached[checkpoint] = true
    lengths.push(runner.square.distance(there.square) + steps_left(course, there))
  }

  lengths.min() else 0
}
