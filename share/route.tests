import ./course { Grid, usual_course }
import ./game { course_of }
import ./square { square }

// The route with a label such as "3-1-2 from C1".
pub fn route(label: Str) -> Route {
  order = Sequence.all.first_where(it => label.starts_with(it.label())) else panic("no such order")
  Route { order, start: square(label["1-2-3 from ".size..]) }
}

test "the usual 5 × 5 course is 11 steps long, and has just these fair routes" {
  fair = fair_routes(usual_course(:spoon))
  starts = Sequence.all.map(order => {
    "{order.label()}: {fair.filter(it => it.order == order).map(it => it.start.label()).join(" ")}"
  })

  expect race_length(usual_course(:spoon)) == 11
  expect starts == [
    "1-2-3: A1 A3 B4 C5 E5",
    "1-3-2: A1 A3 B4 C5 E5",
    "2-1-3: E1 E5",
    "2-3-1: D1 E2 D5",
    "3-1-2: C1 B2 A3 A5",
    "3-2-1: D1 C2 A4 B5",
  ]
}

expect race_length(usual_course(:jar)) == 16
expect race_length(course_of("A5 A1 A2 D4")) is none
expect fair_routes(course_of("A5 A1 A2 D4")).is_empty()

// From F4 and from checkpoint 3, these are 11 steps long too.
test "a route of another length isn't fair, and nor is one from off the grid or a checkpoint" {
  course = usual_course(:spoon)
  expect route("1-2-3 from A1").is_fair(course) and not route("1-2-3 from B1").is_fair(course)
  for unfair in [route("1-2-3 from F4"), route("2-3-1 from E4")] {
    expect not unfair.is_fair(course)
  }
}

pub type Layout { grid: Grid, markers: [u8; 4] }

// Any course can be drawn. Each marker takes one of the squares that are left.
pub fn Layout.course(self) -> Course {
  var free = @grid.squares(), taken = List<Square>()
  for marker in @markers { taken.push(free.remove(Int(marker) % free.size)) }
  Course { ..usual_course(@grid), start: taken[0], checkpoints: [taken[1], taken[2], taken[3]] }
}

// Spreads out a step at a time from each start, and counts the steps until some walk has been on
// the three checkpoints in order.
fn walked_length(course: Course, way: Route) -> Int {
  var here = Set.of([way.start]), steps = 0
  for digit in way.order.label().split('-') {
    goal = course.checkpoints[(digit.to_int() else never) - 1]
    while not here.has(goal) {
      var next = Set<Square>()
      for from in here {
        for to in course.grid.neighbors(from) { next.add(to) }
      }

      here = next
      steps += 1
    }

    here = Set.of([goal])
  }

  steps
}

test "the length and the fair routes match those that are found by walking" (layout: Layout) {
  set_time_limit(2m)
  course = layout.course()
  var walked = List<(Route, Int)>()
  for order in Sequence.all {
    for start in course.grid.squares() {
      if course.checkpoints.has(start) { continue }
      walked.push((Route { order, start }, walked_length(course, Route { order, start })))
    }
  }

  shared = Set.of(walked.map(it => it.1)).keys().filter(length => {
    Set.of(walked.filter(it => it.1 == length).map(it => it.0.order)).size == 6
  })

  expect race_length(course) == shared.max()
  expect fair_routes(course) == walked.filter(it => it.1 == shared.max()).map(it => it.0)
}
