// The page. Each screen is a view with an address. To add one, write it in a file of its own and
// import that file here.
import calls { CallError }
import site
import widgets/dialog
import ../../src/lobby
import ../../src/moves
import ./layout { Layout }
import ./account_screen
import ./home_screen
import ./how_to_play { HowToPlay }
import ./invitation_screen
import ./people_screen
import ./race_screen
import ./reset_screens
import ./sign_in { SignInForm }

// A press that was meant for the last screen can land on any button of this one. So nothing that
// starts a race, or ends someone's part in one, is sent without a yes to a question.
claim before Server.lobby.start { dialog.confirm returned true }
claim before Server.lobby.leave { dialog.confirm returned true }
claim before Server.lobby.cancel { dialog.confirm returned true }
claim before Server.lobby.remove(_, player) { player is :bee(_) or dialog.confirm returned true }
claim before Server.moves.drop_out { dialog.confirm returned true }
claim before Server.moves.take_out { dialog.confirm returned true }

// The page's settings, which an ordinary app leaves as they are.
const config = site.Config {}

// This takes a screen's place if there's no such address, or if a query that the screen awaits is
// refused.
view ErrorPage(error: CallError) at else in Layout {
  <main class="flow narrow">
    // If a session has just ended, the layout is already offering a sign-in.
    if error.kind is :signed_out and not Server.session_ended {
      <SignInForm/>
      <HowToPlay class="card sign-in"/>
    } else {
      <h1>{error.message}</h1>
      <a href="/">"Go to your races"</a>
    }
  </main>
}
