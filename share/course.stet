// What the host lays out: a grid, a start and three checkpoints.
import ./square { Direction, Square }

pub table Grid | side: Int | title: Str {
  spoon        | 5         | "Spoon"
  jar          | 7         | "Jar"
  pot          | 9         | "Pot"
  barrel       | 11        | "Barrel"
}

// The kind of race, which `course.order` holds. It isn't an order of the checkpoints, which is a
// Sequence, as in `route.order`. Saved races and requests use these names, so they stay.
pub table Order | title: Str {
  numbered      | "1, 2, then 3"
  free          | "Any order"
  own           | "Own routes"
}

pub table Marker | title: Str     | sign: Str {
  start          | "Start"        | "S"
  first          | "Checkpoint 1" | "1"
  second         | "Checkpoint 2" | "2"
  third          | "Checkpoint 3" | "3"
}

pub const checkpoint_count = 3

pub data Course { grid: Grid, start: Square, checkpoints: [Square; checkpoint_count], order: Order }
  where is_layout(grid, start, checkpoints), "Each marker needs a square of its own on the grid."

fn is_layout(grid: Grid, start: Square, checkpoints: [Square; checkpoint_count]) -> Bool {
  [first, second, third] = checkpoints
  grid.has(start)
    and checkpoints.all(checkpoint => grid.has(checkpoint) and checkpoint != start)
    and first != second
    and first != third
    and second != third
}

pub fn Grid.has(self, square: Square) -> Bool { square.column < @side and square.row < @side }

// Every square, in reading order.
pub fn Grid.squares(self) -> List<Square> {
  claim every square: Square { result.has(square) == @has(square) }

  var squares = List<Square>()
  for row in 0..@side {
    invariant every square: Square { squares.has(square) == (@has(square) and square.row < row) }

    for column in 0..@side {
      invariant every square: Square {
        squares.has(square) == (@has(square) and (square.row, square.column) < (row, column))
      }

      squares.push(Square(column, row))
    }
  }

  squares
}

pub fn Grid.neighbors(self, square: Square) -> List<Square> {
  Direction.all.filter_map(direction => square.toward(direction)).filter(next => @has(next))
}

// The course that a host begins from. Each one doubles back, since that's where runners cross each
// other's tunnels.
pub fn usual_course(grid: Grid, order: Order = :numbered) -> Course {
  (start, checkpoints) = match grid {
    :spoon => (Square(0, 4), [Square(3, 1), Square(1, 2), Square(4, 3)])
    :jar => (Square(0, 6), [Square(4, 2), Square(1, 3), Square(5, 5)])
    :pot => (Square(1, 7), [Square(6, 2), Square(2, 3), Square(7, 6)])
    :barrel => (Square(1, 9), [Square(8, 2), Square(2, 4), Square(9, 8)])
  }

  Course { grid, start, checkpoints, order }
}

// Whether they differ in nothing but the shared start.
pub fn Course.has_same_routes(self, other: Course) -> Bool {
  @grid == other.grid and @checkpoints == other.checkpoints and @order == other.order
}

pub fn Course.square_of(self, marker: Marker) -> Square {
  if marker is :start { @start } else { @checkpoints[Int(marker) - 1] }
}

// With own routes, the shared start is hidden. It keeps a square, in case the host changes back.
pub fn Course.markers(self) -> List<Marker> {
  Marker.all.filter(marker => marker is not :start or @order is not :own)
}

pub fn Course.marker_on(self, square: Square) -> Marker? {
  @markers().first_where(marker => @square_of(marker) == square)
}

// This is none if the square is off the grid, or has another marker on it. A hidden start swaps
// places with the marker instead.
pub fn Course.with_marker(self, marker: Marker, square: Square) -> Course? {
  var start = @start, checkpoints = @checkpoints
  if @order is :own and square == start { start = @square_of(marker) }
  if marker is :start { start = square } else { checkpoints[Int(marker) - 1] = square }
  if not is_layout(@grid, start, checkpoints) { return none }
  Course { ..self, start, checkpoints }
}

pub proof fn markers_are_apart_on_the_grid(course: Course, one: Marker, other: Marker) {
  claim course.square_of(one).column < course.grid.side
  claim course.square_of(one).row < course.grid.side
  claim if one != other { course.square_of(one) != course.square_of(other) }
}
