// The open tunnels, as one runner sees them.
import ./game { Game, Step, has_rival_tunnel, tunnel_life, tunnel_seconds }
import ./square { Square }

// `is_cheap` says whether it will be cheap for that runner on their next turn.
pub data Tunnel {
  key square: Square,
  toward: Square,
  left_by: Int,
  open_through: Int,
  seconds_left: Int,
  is_cheap: Bool,
}

// Gives one for each square that's open at the next mover's time, with the first to shut first.
pub fn open_tunnels(game: Game, viewer: Int) -> List<Tunnel> {
  require 0 <= viewer < game.runners.size
  claim every tunnel in result {
    is_open(game, tunnel)
      and tunnel.is_cheap == is_cheap_for(game, viewer, tunnel.square)
      and shows_latest(game.steps, viewer, tunnel)
  }

  // No open square is left out.
  claim every step in game.steps {
    if game.turn() is some(next) and game.runners[next].seconds - step.left_at <= 8 {
      any tunnel in result { tunnel.square == step.from }
    }
  }

  claim every later in 0..result.size {
    every earlier in 0..later {
      result[earlier].square != result[later].square
        and result[earlier].open_through <= result[later].open_through
    }
  }

  now = game.runners[game.turn() else return []].seconds
  var tunnels = Map<Square, Tunnel>()
  for at, step in game.steps {
    invariant every square, tunnel in tunnels {
      tunnel.square == square
        and is_open(game, tunnel)
        and tunnel.is_cheap == is_cheap_for(game, viewer, square)
        and shows_latest(game.steps[..at], viewer, tunnel)
    }

    invariant every done in game.steps[..at] {
      now - done.left_at > 8
        or (done.seat == viewer and is_cheap_for(game, viewer, done.from))
        or tunnels.has(done.from)
    }

    open_through = step.left_at + tunnel_life
    if open_through < now { continue }
    is_cheap = game.runners[viewer].is_running() and game.cost(viewer, step.from) == tunnel_seconds

    // If the viewer has left a square since a rival did, it's the rival's tunnel that they can use.
    if is_cheap and step.seat == viewer { continue }
    tunnels[step.from] = Tunnel {
      square: step.from,
      toward: step.to,
      left_by: step.seat,
      open_through,
      seconds_left: open_through - now,
      is_cheap,
    }
  }

  tunnels.values().sorted_by(tunnel => tunnel.open_through)
}

spec fn is_open(game: Game, tunnel: Tunnel) -> Bool {
  game.turn() is some(next)
    and tunnel.seconds_left == tunnel.open_through - game.runners[next].seconds
    and 0 <= tunnel.seconds_left <= 8
}

spec fn is_cheap_for(game: Game, viewer: Int, square: Square) -> Bool {
  game.runners.get(viewer)?.status is some(:running) and has_rival_tunnel(game, viewer, square)
}

// The tunnel shows a step that was really made, and no later one has left its square. If it's
// cheap, the viewer's own steps don't count.
spec fn shows_latest(steps: [Step], viewer: Int, tunnel: Tunnel) -> Bool {
  is_real = any step in steps {
    step.from == tunnel.square
      and step.to == tunnel.toward
      and step.seat == tunnel.left_by
      and step.left_at + 8 == tunnel.open_through
  }

  is_latest = every step in steps {
    if step.from == tunnel.square and not (tunnel.is_cheap and step.seat == viewer) {
      step.left_at + 8 <= tunnel.open_through
    }
  }

  is_real and is_latest and not (tunnel.is_cheap and tunnel.left_by == viewer)
}
