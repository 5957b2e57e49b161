// The first screen has your races, and a form to host another.
import ../../src/races
import ./layout { Field, Shell }

view HomeScreen() at "/" in Shell {
  live my_races = await Server.races.mine()

  <h1>"Your races"</h1>
  <ul class="list">
    for race in @my_races { <li>{race.title}</li> }
  </ul>
  <form class="card" on.submit={_ = await Server.races.host(form)}>
    <Field label="Name of the race" name="title" required autocomplete="off"/>
    <button class="primary">"Host a race"</button>
  </form>
}
