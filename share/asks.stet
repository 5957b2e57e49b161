// Who has a say in taking the next mover out of a race, and how many of them have to ask.
import ./game { Game }
import ./seats { Player }

// `players` is in seat order.
pub fn seats_with_say(game: Game, players: [Player]) -> List<Int> {
  claim every seat: Int { result.has(seat) == has_say(game, players, seat) }
  claim every later in 0..result.size {
    every earlier in 0..later { result[earlier] < result[later] }
  }

  turn = game.turn()
  List.filled_by(players.size, seat => seat).filter(seat => {
    seat != turn
      and players[seat] is :person(_)
      and game.runners.get(seat)?.status is some(:running | :finished)
  })
}

// "The other people in the race who are running or have finished. Bees have none."
spec fn has_say(game: Game, players: [Player], seat: Int) -> Bool {
  runner = game.runners.get(seat) else return false
  players.get(seat) is some(:person(_))
    and (runner.status is :running or runner.status is :finished)
    and game.turn() != seat
}

// Where fewer than two have a say, this is more than there are.
pub fn asks_needed(with_say: Size) -> Int {
  // "More than half of them have asked, and at least two."
  claim every asked: Int { (asked >= result) == (2 * asked > with_say and asked >= 2) }

  max(with_say / 2 + 1, 2)
}
