import icons { Icon }
import ../../src/races { Entrant }

// A runner's playing piece, in their seat's color.
pub view Token(entrant: Entrant, seat: Int) {
  <span class="token seat-{seat}" aria-hidden="true" data-initial={initial_of(entrant)}>
    if entrant.player is :bee(_) { <Icon name={icons.bug}/> }
  </span>
}

fn initial_of(entrant: Entrant) -> Text {
  if entrant.player is :person(_) {
    for letter in entrant.name.trim().chars { return "{letter}" }
  }

  ""
}
