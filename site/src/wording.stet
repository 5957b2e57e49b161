// Phrases that several screens use.
import ../../share/course { Course }

pub fn describe_course(course: Course) -> Text {
  order = if course.order is :free { "in any order" } else { "in order" }
  "{course.grid.side} × {course.grid.side} grid, checkpoints {order}"
}
