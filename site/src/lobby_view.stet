// A race that hasn't started.
import browser
import icons { Icon }
import router
import widgets/dialog
import widgets/toasts
import ../../share/route { race_length }
import ../../share/seats { max_runners, min_runners }
import ../../src/lobby { Lineup }
import ../../src/races { ShownRace }
import ./board { Board }
import ./course_editor { CourseEditor, CourseSettings }
import ./race_heading { RaceHeading }
import ./route_picker { HostBoards, RaceLength, RoutePicker }
import ./seat_list { SeatEditor, SeatList, shown_order }

pub view LobbyView(race: ShownRace) {
  <header>
    <RaceHeading title={race.title} course={race.course}/>
    if race.is_host { <HostButtons race={race}/> } else { <LeaveButton race_id={race.id}/> }
  </header>
  <div class="arena">
    <div class="stack" class.picking={race.course.order is :own}>
      if not race.is_host {
        <p class="banner" role="status">"You have a seat. The host will start the race."</p>
      }
      if race.course.order is :own {
        <RaceLength course={race.course}/>
        if race.is_host { <HostBoards race={race}/> } else { <RoutePicker race={race}/> }
      } else if race.is_host {
        <CourseEditor race_id={race.id} course={race.course}/>
      } else {
        <Board course={race.course}/>
      }
    </div>
    <aside class="stack">
      <Runners race={race}/>
      if race.code is some(code) { <InviteCard code={code}/> }
      if race.is_host {
        <section class="card pair">
          <CourseSettings race_id={race.id} course={race.course}/>
        </section>
      }
    </aside>
  </div>
}

view LeaveButton(race_id: Text) {
  <button
    on.click={
      if await dialog.confirm(
        "Give up your seat?",
        accept: "Give it up",
        decline: "Stay",
        is_destructive: true,
      ) {
        await Server.lobby.leave(race_id)
        router.push("/")
      }
    }
  >
    "Leave"
  </button>
}

view HostButtons(race: ShownRace) {
  live lineup = Lineup { course: race.course, players: shown_order(race.id, race.entrants) }
  live lacks_routes = race.course.order is :own and race_length(race.course) is none

  <div class="row">
    <button
      class="ghost"
      on.click={
        if await dialog.confirm(
          "Cancel {race.title}?",
          accept: "Cancel it",
          decline: "Keep it",
          is_destructive: true,
        ) {
          await Server.lobby.cancel(race.id)
          router.push("/")
        }
      }
    >
      "Cancel the race"
    </button>
    <button
      class="primary"
      disabled={race.entrants.size < min_runners or @lacks_routes}
      on.click={
        // The seats may change while the question is open, and the server then has to refuse.
        asked = copy @lineup
        if await dialog.confirm(
          "Start with {asked.players.size} runners?",
          detail: "Nobody can join after that.",
          accept: "Start now",
          decline: "Not yet",
        ) {
          await Server.lobby.start(race.id, asked)
        }
      }
    >
      "Start the race"
    </button>
  </div>
}

view Runners(race: ShownRace) {
  <section class="card stack">
    <h2>"Runners " <small class="muted">"{race.entrants.size} of {max_runners}"</small></h2>
    if race.is_host {
      <SeatEditor race_id={race.id} entrants={race.entrants} picked={race.picked}/>
      <small class="muted">
        if race.entrants.size < min_runners {
          "You need a rival. Invite a friend, or add a bee, which moves by itself."
        } else {
          "On equal times, the earlier seat moves first. Drag to reorder."
        }
      </small>
      <button
        disabled={race.entrants.size == max_runners}
        on.click={await Server.lobby.add_bee(race.id)}
      >
        <Icon name={icons.bug}/>"Add a bee"
      </button>
    } else {
      <SeatList entrants={race.entrants} picked={race.picked}/>
    }
  </section>
}

view InviteCard(code: Text) {
  <section class="card stack">
    <h2>"Invite friends"</h2>
    <div class="row">
      <code class="invitation-code">{code}</code>
      <button
        class="end"
        on.click={
          if await Clipboard.write("{window.origin}/join/{code}") {
            toasts.show("The link has been copied.", kind: :success)
          } else {
            toasts.show("The link couldn't be copied. Send the code instead.", kind: :error)
          }
        }
      >
        <Icon name={icons.link}/>"Copy link"
      </button>
    </div>
  </section>
}
