// The requests that scenes make of a race, as the page would.
import server/scenarios { TestClient }
import ../../share/course { Marker }
import ../../share/game { Game, replay }
import ../../share/route { Route, route }
import ../../share/square { square }
import ../invitations
import ../lobby { Lineup }
import ../moves
import ../races
import ../rematches

// ## Reading a race

pub fn code_of(runner: TestClient, id: Str) -> Text {
  runner.send(Server.races.one(id)).code else panic("it has no code")
}

pub fn names_in(runner: TestClient, id: Str) -> List<Text> {
  runner.send(Server.races.one(id)).entrants.map(it => copy it.name)
}

pub fn lineup_of(runner: TestClient, id: Str) -> Lineup {
  shown = runner.send(Server.races.one(id))
  Lineup { course: shown.course, players: shown.entrants.map(it => copy it.player) }
}

pub fn routes_in(runner: TestClient, id: Str) -> List<Route> {
  runner.send(Server.races.one(id)).routes
}

pub fn game_of(runner: TestClient, id: Str) -> Game {
  shown = runner.send(Server.races.one(id))
  replay(shown.course, shown.entrants.size, shown.routes, shown.moves)
    else panic("a move is against the rules")
}

pub fn times_in(runner: TestClient, id: Str) -> List<Int> {
  game_of(runner, id).runners.map(it => it.seconds)
}

// ## Before the start

// The first of these people hosts a race, and the rest take their seats in order. Returns its id.
pub fn lobby_of(runners: [TestClient], title: Str = "Derby") -> Text {
  id = runners[0].send(Server.races.host(title))
  accepting = Server.invitations.accept(code_of(runners[0], id))
  for friend in runners[1..] { _ = friend.send(accepting) }
  id
}

pub fn host_many(host: TestClient, count: Size) -> List<Text> {
  List.filled_by(count, _ => host.send(Server.races.host("Heat")))
}

pub const too_many =
  "You've hosted 50 races in the last 24 hours. Wait a while, or cancel one that hasn't started."

pub fn leave_no_length(host: TestClient, id: Str) {
  for (marker, label) in [(Marker.first, "A1"), (:second, "A2"), (:third, "D4")] {
    host.send(Server.lobby.place_marker(id, marker, square(label)))
  }
}

pub fn pick(runner: TestClient, id: Str, label: Str) {
  runner.send(Server.lobby.pick_route(id, route(label)))
}

pub fn start_race(host: TestClient, id: Str) {
  host.send(Server.lobby.start(id, lineup_of(host, id)))
}

// ## After the start

// Has whoever's turn it is step to each of these squares. `runners` is in seat order.
pub fn run_steps(runners: [TestClient], id: Str, labels: Str) {
  for label in labels.words() {
    game = game_of(runners[0], id)
    runners[game.turn() else never].send(Server.moves.step(id, square(label), game.steps.size))
  }
}

// Any bees then run on to the finish.
pub fn all_drop_out(runners: [TestClient], id: Str) {
  for runner in runners { runner.send(Server.moves.drop_out(id)) }
}

pub fn again(runner: TestClient, id: Str) -> Text { runner.send(Server.rematches.race_again(id)) }
