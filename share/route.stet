// A runner's own way through the checkpoints, and which ways are fair.
import ./course { Course, checkpoint_count }
import ./square { Square }

// The six orders of the checkpoints, which count from 0 here.
pub table Sequence | first: Int | second: Int | third: Int {
  one_two_three    | 0          | 1           | 2
  one_three_two    | 0          | 2           | 1
  two_one_three    | 1          | 0           | 2
  two_three_one    | 1          | 2           | 0
  three_one_two    | 2          | 0           | 1
  three_two_one    | 2          | 1           | 0
}

pub fn Sequence.checkpoints(self) -> [Int; checkpoint_count] { [@first, @second, @third] }

// A name such as "3-1-2".
pub fn Sequence.label(self) -> Text { "{@first + 1}-{@second + 1}-{@third + 1}" }

// No order leaves a checkpoint out, and no two are the same.
claim every one: Sequence {
  (every checkpoint in 0..3 { one.checkpoints().has(checkpoint) })
    and every other: Sequence { one == other or one.checkpoints() != other.checkpoints() }
}

// `order` is a Sequence, and isn't the kind of race, as `course.order` is. Saved races and requests
// use that name, so it stays.
pub data Route { order: Sequence, start: Square }

// A name such as "3-1-2 from C1".
pub fn Route.label(self) -> Text { "{@order.label()} from {@start.label()}" }

// The fewest steps from its start through the checkpoints in its order. Nothing blocks a square, so
// each leg is as long as the distance that it covers.
pub fn Route.length(self, course: Course) -> Int {
  [first, second, third] = [
    course.checkpoints[@order.first],
    course.checkpoints[@order.second],
    course.checkpoints[@order.third],
  ]
  @start.distance(first) + first.distance(second) + second.distance(third)
}

fn starts_of(course: Course) -> List<Square> {
  claim every square: Square { result.has(square) == may_start_on(course, square) }

  course.grid.squares().filter(square => not course.checkpoints.has(square))
}

// This is none if no length fits all six orders.
pub fn race_length(course: Course) -> Int? {
  claim if result is some(length) {
    is_race_length(course, length)
  } else {
    every length: Int { not fits_every_order(course, length) }
  }

  starts = starts_of(course)
  longest_leg = 2 * (course.grid.side - 1)
  for length in reverse 0..=checkpoint_count * longest_leg {
    if Sequence.all.all(
      order => starts.any(start => Route { order, start }.length(course) == length)
    ) {
      return length
    }
  }

  none
}

pub const no_length_fits = "No length fits all six orders, so this course has no fair routes."

pub fn Route.is_fair(self, course: Course) -> Bool {
  claim result == (may_start_on(course, @start) and is_race_length(course, @length(course)))

  course.grid.has(@start)
    and not course.checkpoints.has(@start)
    and race_length(course) == @length(course)
}

// By order, and then by start, in reading order.
pub fn fair_routes(course: Course) -> List<Route> {
  claim every route: Route { result.has(route) == route.is_fair(course) }

  length = race_length(course) else return []
  starts = starts_of(course)
  routes = Sequence.all.flat_map(order => starts.map(start => Route { order, start }))
  prove every route: Route { routes.has(route) == starts.has(route.start) } by {
    prove Sequence.all.has(route.order)
    prove starts.map(start => Route { order: route.order, start }).has(route)
      == starts.has(route.start)
  }

  routes.filter(route => route.length(course) == length)
}

// "The race's length is the greatest that all six orders can have."
spec fn is_race_length(course: Course, length: Int) -> Bool {
  fits_every_order(course, length)
    and every other: Int { other <= length or not fits_every_order(course, other) }
}

spec fn fits_every_order(course: Course, length: Int) -> Bool {
  every order: Sequence {
    any start: Square {
      may_start_on(course, start) and Route { order, start }.length(course) == length
    }
  }
}

// "A start square with no checkpoint on it."
spec fn may_start_on(course: Course, square: Square) -> Bool {
  max(square.column, square.row) < course.grid.side
    and every checkpoint in course.checkpoints { checkpoint != square }
}
