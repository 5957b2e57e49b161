// The first screen has your races, and forms to host or join another.
import router
import ../../src/races { Stage }
import ./how_to_play { HowToPlay }
import ./layout { Field, Shell }

view HomeScreen() at "/" in Shell {
  live my_races = await Server.races.mine()

  <h1>"Your races"</h1>
  <div class="arena home">
    // The list has no end, so on a phone these come before it.
    <div class="stack home-forms"><HostForm/><FindRaceForm/></div>
    <ul class="list races">
      for race in @my_races {
        <li>
          <div>
            <a href="/races/{race.id}">{race.title}</a>
            <small class.my-move={race.stage is :my_move}>{describe_stage(race.stage)}</small>
          </div>
        </li>
      }
    </ul>
    <aside><HowToPlay class="card"/></aside>
  </div>
}

fn describe_stage(stage: Stage) -> Text {
  match stage {
    :not_started => "Not started"
    :my_move => "Your move"
    :waiting_for(name) => "Waiting for {name}"
    :won(names, seconds) => {
      verb = if names.size == 1 { "won" } else { "shared the win" }
      "{names.join(" and ")} {verb} in {seconds} s"
    }
    :nobody_finished => "Nobody finished"
  }
}

view HostForm() {
  <form
    class="card"
    on.submit={
      id = await Server.races.host(form)
      router.push("/races/{id}")
    }
  >
    <h2>"Start something sticky"</h2>
    <Field
      label="Name of the race"
      name="title"
      placeholder="The Sunday Slog"
      required
      autocomplete="off"
    />
    <button class="primary">"Host a race"</button>
  </form>
}

type TypedCode = Text where looks_like_code(it.trim()), "Enter the code that your host gave you."

// A code goes in an address, where some other text, such as "..", would panic.
fn looks_like_code(text: Str) -> Bool {
  not text.is_empty() and text.bytes.all(letter => letter is '0'..='9' | 'A'..='Z' | 'a'..='z')
}

view FindRaceForm() {
  fn find_race(code: TypedCode) { router.push("/join/{code.trim()}") }

  <form class="card" on.submit={find_race(form)}>
    <h2>"Been invited?"</h2>
    <Field label="Invitation code" name="code" required autocomplete="off" data-never-store=""/>
    <button>"Find the race"</button>
  </form>
}
