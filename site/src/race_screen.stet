// The page works out a race from its moves, with the same rules as the server.
import tab
import ../../share/game { replay }
import ../../src/races
import ./layout { Shell }
import ./lobby_view { LobbyView }
import ./results_view { ResultsView }
import ./running_view { RunningView }

view RaceScreen(id: Text) at "/races/{id}" in Shell {
  live race = await Server.races.one(id)
  live game = replay(@race.course, @race.entrants.size, @race.routes, @race.moves)
    else panic("the server only saves fair moves")

  // A hidden tab doesn't follow changes, but its title has to say when it's this runner's move.
  task watch_while_hidden {
    run while not tab.visible and not @game.is_over()

    loop {
      await sleep(10s)
      Server.refresh()
    }
  }

  <title>{@race.title}</title>
  if not @race.is_started {
    <LobbyView race={@race}/>
  } else if @game.turn() is some(turn) {
    <RunningView race={@race} game={@game} turn={turn}/>
  } else {
    <ResultsView race={@race} game={@game}/>
  }
}
