// What an invitation's link or code leads to.
import router
import ../../share/seats { no_seat_is_free }
import ../../src/invitations
import ./board { Board }
import ./layout { Shell }
import ./seat_list { SeatList }
import ./wording { describe_course }

view InvitationScreen(code: Text) at "/join/{code}" in Shell {
  live race = await Server.invitations.preview(code)

  <title>"Join {@race.title}"</title>
  <header>
    <hgroup>
      <h1>"You're invited to {@race.title}"</h1>
      <p class="course">{describe_course(@race.course)}</p>
    </hgroup>
    if @race.has_seat {
      <a class="button primary" href="/races/{@race.race_id}">"Go to the race"</a>
    } else if @race.is_full {
      <p class="alert warning">{no_seat_is_free}</p>
    } else {
      <button
        class="primary"
        on.click={
          id = await Server.invitations.accept(code)
          router.replace("/races/{id}")
        }
      >
        "Take a seat"
      </button>
    }
  </header>
  <div class="arena">
    <Board course={@race.course}/>
    <aside class="card stack"><h2>"Runners"</h2><SeatList entrants={@race.entrants}/></aside>
  </div>
}
