// The grid of honey, with its start and checkpoints. Each screen draws its own things on top.
import ../../share/course { Course, Grid, Marker }
import ../../share/square { Square, column_letter }

// `under` is drawn beneath the markers, and the children above them. `tile` draws each marker.
pub view Board(
  course: Course,
  under: view() = view() {},
  tile: view(Marker, Square) = view(marker, square) {
    <MarkerTile marker={marker} square={square}/>
  },
  children: view() = view() {},
) {
  live side = course.grid.side

  <div class="board" role="group" aria-label="The course">
    <div class="letters" aria-hidden="true">
      for column in 0..@side { <span>{column_letter(column)}</span> }
    </div>
    <div class="numbers" aria-hidden="true">
      for row in 1..=@side { <span>"{row}"</span> }
    </div>
    <div class="honey" style.--side={@side}>
      under()
      for marker in course.markers() key marker {
        square = course.square_of(marker)
        <Spot grid={course.grid} square={square}>tile(marker, square)</Spot>
      }
      children()
    </div>
  </div>
}

pub view MarkerTile(marker: Marker, square: Square, ...span) {
  <span
    class="marker"
    class.start={marker is :start}
    role="img"
    aria-label="{marker.title} on {square.label()}"
    ...
  >
    <span class="sign">{marker.sign}</span>
  </span>
}

// Puts its children on one square of a Board, and slides them when that changes.
pub view Spot(grid: Grid, square: Square, children: view()) {
  live percent = 100.0 / F64(grid.side)

  <div
    class="spot"
    style.left="{F64(square.column) * @percent}%"
    style.top="{F64(square.row) * @percent}%"
  >
    children()
  </div>
}
