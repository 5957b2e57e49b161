// The open tunnels, as one runner sees them.
import ./game { Game, Step, tunnel_life, tunnel_seconds }
import ./square { Square }

// `is_cheap` says whether it will be cheap for that runner on their next turn.
pub data Tunnel {
  key square: Square,
  toward: Square,
  left_by: Int,
  open_through: Int,
  seconds_left: Int,
  is_cheap: Bool,
}

// Gives one for each square that's open at the next mover's time, with the first to shut first.
pub fn open_tunnels(game: Game, viewer: Int) -> List<Tunnel> {
  now = game.runners[game.turn() else return []].seconds
  var tunnels = Map<Square, Tunnel>()
  for step in game.steps {
    open_through = step.left_at + tunnel_life
    if open_through < now { continue }
    is_cheap = game.runners[viewer].is_running() and game.cost(viewer, step.from) == tunnel_seconds

    // If the viewer has left a square since a rival did, it's the rival's tunnel that they can use.
    if is_cheap and step.seat == viewer { continue }
    tunnels[step.from] = Tunnel {
      square: step.from,
      toward: step.to,
      left_by: step.seat,
      open_through,
      seconds_left: open_through - now,
      is_cheap,
    }
  }

  tunnels.values().sorted_by(tunnel => tunnel.open_through)
}
