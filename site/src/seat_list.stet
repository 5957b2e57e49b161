// The runners before the start, in seat order.
import icons { Icon }
import extra/sortable { Sortable }
import widgets/dialog
import ../../share/seats { Player }
import ../../src/lobby
import ../../src/races { Entrant }
import ./token { Token }

pub view SeatList(entrants: List<Entrant>, picked: List<Player> = []) {
  <ul class="list" aria-label="Seats">
    for seat, entrant in entrants key entrant.player {
      <li><Seated entrant={entrant} seat={seat} has_picked={picked.has(entrant.player)}/></li>
    }
  </ul>
}

view Seated(entrant: Entrant, seat: Int, has_picked: Bool) {
  <Token entrant={entrant} seat={seat}/>
  <span class="runner-name">{entrant.name}</span>
  if has_picked { <span class="badge success">"Picked"</span> }
  if entrant.is_host { <span class="badge">"Host"</span> }
  if entrant.player is :bee(_) { <span class="badge">"Bee"</span> }
}

// The order on the host's screen, which has a drag in it before that's saved.
pub fn shown_order(race_id: Text, entrants: [Entrant]) -> List<Player> {
  Server.lobby.order_seats.pending_for(race_id)?.players
    else entrants.map(entrant => copy entrant.player)
}

// The host's list, in which runners can be dragged or removed.
pub view SeatEditor(race_id: Text, entrants: List<Entrant>, picked: List<Player>) {
  live players = shown_order(race_id, entrants)
  live in_order = entrants.sorted_by(entrant => @players.find(entrant.player) else entrants.size)

  fn reorder(move: sortable.Move<Player>) {
    var reordered = copy @players
    move.apply(edit reordered, player => copy player)
    Server.lobby.order_seats(race_id, reordered)
  }

  <Sortable
    items={@in_order}
    id={entrant => entrant.player}
    name={entrant => entrant.name}
    label="Seats"
    on.move={reorder(value)}
  >
    view row(entrant) {
      <div class="seated">
        <Seated
          entrant={entrant}
          seat={@players.find(entrant.player) else 0}
          has_picked={picked.has(entrant.player)}
        />
        if not entrant.is_host { <RemoveButton race_id={race_id} entrant={entrant}/> }
      </div>
    }
  </Sortable>
}

view RemoveButton(race_id: Text, entrant: Entrant) {
  <button
    class="ghost icon small"
    aria-label="Remove {entrant.name}"
    on.click={
      if entrant.player is :person(_) {
        is_sure = await dialog.confirm(
          "Remove {entrant.name}?",
          detail: "They won't be able to join this race again.",
          accept: "Remove",
          is_destructive: true,
        )
        if not is_sure { return }
      }
      await Server.lobby.remove(race_id, entrant.player)
    }
  >
    <Icon name={icons.x}/>
  </button>
}
