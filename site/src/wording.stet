// Phrases that several screens use.
import ../../share/course { Course, Order }

pub fn describe_course(course: Course) -> Text {
  "{course.grid.side} × {course.grid.side} grid, {describe_order(course.order)}"
}

table describe_order(order: Order) -> Str {
  :numbered => "checkpoints in order"
  :free     => "checkpoints in any order"
  :own      => "own routes"
}
