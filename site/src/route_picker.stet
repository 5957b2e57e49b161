// Where each person picks their route, before a race with own routes.
import widgets/tabs
import ../../share/course { Course }
import ../../share/route { Sequence, fair_routes, no_length_fits, race_length }
import ../../src/lobby
import ../../src/races { ShownRace }
import ./board { Board, Spot }
import ./course_editor { CourseEditor }
import ./token { Token }

pub view RaceLength(course: Course) {
  live length = race_length(course)

  <p class="banner race-length" class.no-length={@length is none} role="status">
    if @length is some(steps) { "Every route is {steps} steps long." } else { {no_length_fits} }
  </p>
}

table HostTask | title: Str {
  pick         | "Pick your route"
  lay_out      | "Move checkpoints"
}

// Both are done by pressing a square, and a checkpoint that's moved by mistake costs everyone their
// pick. So the host does one at a time.
pub view HostBoards(race: ShownRace) {
  var doing = HostTask.pick

  <tabs.Tabs
    id="boards"
    aria-label="Board"
    items={HostTask.all}
    selected={@doing}
    on.select={@doing = value}
  >
    view label(item) { {item.title} }
  </tabs.Tabs>
  <tabs.Panel id="boards" class="stack">
    match @doing {
      :pick => <RoutePicker race={race}/>
      :lay_out => {
        <CourseEditor race_id={race.id} course={race.course}/>
        <small class="muted hint">"Moving a checkpoint clears everyone's pick."</small>
      }
    }
  </tabs.Panel>
}

pub view RoutePicker(race: ShownRace) {
  var sequence: Sequence = race.my_pick?.order else :one_two_three
  live fair = fair_routes(race.course)
  live my_pick = Server.lobby.pick_route.pending_for(race.id)?.route else race.my_pick

  <p class="hint my-pick" role="status">
    if @my_pick is some(route) {
      "Your pick is " <strong>{route.label()}</strong>
    } else if @fair.is_empty() {
      "The host has to change the course."
    } else {
      "Choose an order, then press a start."
    }
  </p>
  <div class="segmented orders" role="group" aria-label="Order of checkpoints">
    for choice in Sequence.all key choice {
      <button
        aria-pressed={@sequence == choice}
        disabled={@fair.is_empty()}
        on.click={@sequence = choice}
      >
        {choice.label()}
      </button>
    }
  </div>
  <Board course={race.course}>
    for route in @fair.filter(it => it.order == @sequence) key route.start {
      <Spot grid={race.course.grid} square={route.start}>
        <button
          class="plain fair-start"
          aria-label="Pick {route.label()}"
          aria-pressed={@my_pick == route}
          on.click={Server.lobby.pick_route(race.id, route)}
        >
          if @my_pick == route {
            <Token entrant={race.entrants[race.my_seat]} seat={race.my_seat}/>
          } else {
            {route.start.label()}
          }
        </button>
      </Spot>
    }
  </Board>
  <small class="muted hint">
    "Picks are secret until the start, and you can change yours. Without one, you're dealt a route."
  </small>
}
