import tasks
import server/scenarios { TestClient, kill, start, wait }
import ../share/course { Grid, Marker, Order }
import ../share/game { Game, replay }
import ../share/square { square }
import ./account { joined }
import ./invitations { code_of, derby, names_in }
import ./lobby { lineup_of, start_race }
import ./main { play }
import ./races

with scenarios

pub fn game_of(runner: TestClient, id: Str) -> Game {
  shown = runner.send(Server.races.one(id))
  replay(shown.course, shown.entrants.size, shown.routes, shown.moves)
    else panic("a move is against the rules")
}

pub fn times_in(runner: TestClient, id: Str) -> List<Int> {
  game_of(runner, id).runners.map(it => it.seconds)
}

// Has whoever's turn it is step to each of these squares. `runners` is in seat order.
pub fn run_steps(runners: [TestClient], id: Str, labels: Str) {
  for label in labels.words() {
    game = game_of(runners[0], id)
    runners[game.turn() else never].send(Server.moves.step(id, square(label), game.steps.size))
  }
}

// Ann and Bo are both on A7.
pub fn started_derby() -> (TestClient, TestClient, Text) {
  (ann, bo, id) = derby()
  start_race(ann, id)
  (ann, bo, id)
}

// Starts a race on the smallest grid, from A1 through B1, C1 and D1. The first name is the host's,
// and any bees have the last seats.
pub fn started_sprint(
  names: [Str],
  order: Order = :numbered,
  bees: Int = 0,
) -> (List<TestClient>, Text) {
  started_on(names, :spoon, "A1 B1 C1 D1", order, bees)
}

// `markers` has the start's square, and then each checkpoint's.
pub fn started_on(
  names: [Str],
  grid: Grid,
  markers: Str,
  order: Order = :numbered,
  bees: Int = 0,
) -> (List<TestClient>, Text) {
  runners = names.map(name => joined(name))
  id = runners[0].send(Server.races.host("Sprint"))
  accepting = Server.invitations.accept(code_of(runners[0], id))
  for friend in runners[1..] { _ = friend.send(accepting) }
  for _ in 0..bees { runners[0].send(Server.lobby.add_bee(id)) }
  runners[0].send(Server.lobby.set_grid(id, grid))
  runners[0].send(Server.lobby.set_order(id, order))
  for at, label in markers.words().list() {
    runners[0].send(Server.lobby.place_marker(id, Marker.all[at], square(label)))
  }

  start_race(runners[0], id)
  (runners, id)
}

test "each step that's against the rules is refused, with the reason" {
  play(() => {
    (ann, bo, id) = derby()
    stepping = Server.moves.step(id, square("B7"), 0)
    expect ann.send(stepping) fails e and e.message == "The race hasn't started yet."
    start_race(ann, id)
    expect bo.send(stepping) fails e and e.message == "It's another runner's turn."
    expect joined("Mal").send(stepping) fails e and e.kind is :not_found
    for label in ["B6", "C7", "A7", "A8"] {
      expect ann.send(Server.moves.step(id, square(label), 0)) fails e
        and e.message.contains("one square")
    }

    ann.send(stepping)
    expect bo.send(stepping) fails e and e.message.contains("moved on")
    bo.send(Server.moves.drop_out(id))
    expect bo.send(Server.moves.step(id, square("B7"), 1)) fails e
      and e.message.contains("already over")
    expect times_in(ann, id) == [5, 0]
  })
}

test "a tunnel is still open after a restart and three days" {
  play(() => {
    (ann, bo, id) = started_derby()
    run_steps([ann, bo], id, "B7 A6 C7")
    kill()
    wait(72h)
    start([])
    run_steps([ann, bo], id, "A7 B7")
    expect times_in(ann, id) == [10, 7]
  })
}

test "of steps that are sent at once, just one is made, though its runner is next again" {
  play(() => {
    (ann, bo, id) = started_derby()
    run_steps([ann, bo], id, "B7 A6 C7")
    senders = [copy bo, copy ann, copy bo, copy bo]
    replies = tasks.map_index(4, i => senders[i].post_call(Server.moves.step(id, square("A7"), 3)))
    expect replies.count(it => it.status() == 200) == 1
    expect times_in(ann, id) == [10, 6]
  })
}

test "a step is saved once, even if the server crashes or its disk fails" {
  play(() => {
    (ann, bo, id) = started_derby()
    same_call = ann.with_header("idempotency-key", "first-step")
    _ = simulate(() => same_call.post_call(Server.moves.step(id, square("B7"), 0)))
    same_call.send(Server.moves.step(id, square("B7"), 0))
    expect times_in(bo, id) == [5, 0]
  })
}

test "a bee moves whenever it's its turn, from the start to the finish" {
  play(() => {
    ann = joined("Ann")
    id = ann.send(Server.races.host("Practice"))
    ann.send(Server.lobby.set_order(id, :numbered))
    ann.send(Server.lobby.add_bee(id))
    ann.send(Server.lobby.order_seats(id, lineup_of(ann, id).players.reversed()))
    start_race(ann, id)
    expect times_in(ann, id) == [5, 0]
    ann.send(Server.moves.drop_out(id))
    expect times_in(ann, id) == [(8 + 4 + 6) * 5, 0] and game_of(ann, id).is_over()
  })
}

test "bees only fill the seats that are free" {
  play(() => {
    (ann, _, id) = derby()
    for _ in 0..4 { ann.send(Server.lobby.add_bee(id)) }
    expect ann.send(Server.lobby.add_bee(id)) fails e and e.message.contains("Every seat")
    expect names_in(ann, id) == ["Ann", "Bo", "Bumble", "Clover", "Nectar", "Pollen"]
  })
}
