import ../../src/races
import ./board { Board }
import ./layout { Shell }
import ./lobby_view { LobbyView }

view RaceScreen(id: Text) at "/races/{id}" in Shell {
  live race = await Server.races.one(id)

  <title>{@race.title}</title>
  if @race.is_started { <Board course={@race.course}/> } else { <LobbyView race={@race}/> }
}
