// Where the host lays out the course.
import ../../share/course { Course, Grid, Marker, Order }
import ../../share/square { Square }
import ../../src/lobby
import ./board { Board, Spot }

pub view CourseEditor(race_id: Text, course: Course) {
  var held = Marker.first

  // Pressing a marker picks it up, and pressing a free square puts the held one there.
  fn press(square: Square) {
    match course.marker_on(square) {
      some(marker) => @held = marker
      none => Server.lobby.place_marker(race_id, @held, square)
    }
  }

  <div class="stack">
    <div class="row picker">
      <span>"Press a square to move"</span>
      <div class="segmented" role="group" aria-label="Marker to move">
        for marker in course.markers() key marker {
          <button
            aria-label={marker.title}
            aria-pressed={@held == marker}
            on.click={@held = marker}
          >
            if marker is :start { {marker.title} } else { {marker.sign} }
          </button>
        }
      </div>
    </div>
    <Board course={course}>
      for square in course.grid.squares() key square {
        <Spot grid={course.grid} square={square}>
          <button
            class="plain square"
            class.held={course.square_of(@held) == square}
            aria-label={square.label()}
            on.click={press(square)}
          ></button>
        </Spot>
      }
    </Board>
  </div>
}

pub view CourseSettings(race_id: Text, course: Course) {
  <label>
    "Grid"
    <select value={course.grid} on.change={Server.lobby.set_grid(race_id, value)}>
      for grid in Grid.all key grid {
        <option value={grid.name}>"{grid.title}, {grid.side} × {grid.side}"</option>
      }
    </select>
  </label>
  <label>
    "Checkpoints"
    <select value={course.order} on.change={Server.lobby.set_order(race_id, value)}>
      for order in Order.all key order { <option value={order.name}>{order.title}</option> }
    </select>
  </label>
}
