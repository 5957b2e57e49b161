import ./square { square }

fn labels(course: Course) -> List<Text> { Marker.all.map(it => course.square_of(it).label()) }

test "moving a marker leaves the others where they were" {
  usual = usual_course(:spoon)
  expect labels(usual.with_marker(:start, square("E5")) else never) == ["E5", "D2", "B3", "E4"]
  expect labels(usual.with_marker(:second, square("A1")) else never) == ["A5", "D2", "A1", "E4"]
  expect usual.with_marker(:third, square("E4")) == usual
}

test "a marker can't go off the grid, or on another" {
  expect usual_course(:spoon).with_marker(:first, square(each("F1", "A6", "A5", "B3", "E4")))
    is none
}

test "with own routes, a checkpoint swaps places with the start, but not with another checkpoint" {
  own = usual_course(:spoon, :own)
  expect own.marker_on(square("A5")) is none and own.markers() == [:first, :second, :third]
  expect labels(own.with_marker(:second, square("A5")) else never) == ["B3", "D2", "A5", "E4"]
  expect own.with_marker(:first, square(each("F1", "B3", "E4"))) is none
}

expect Grid.spoon.neighbors(square("E5")).map(it => it.label()) == ["E4", "D5"]
expect Grid.jar.squares().size == 49 and Grid.jar.squares()[8] == square("B2")
