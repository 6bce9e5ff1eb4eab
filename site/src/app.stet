// The page. Each screen is a view with an address. To add one, write it in a file of its own and
// import that file here.
import calls { CallError }
import site
import widgets/dialog
import ../../src/games
import ../../src/referee
import ./layout { Layout }
import ./account_screen
import ./big_screen
import ./home_screen
import ./host_screen
import ./opponent_screen
import ./people_screen
import ./reset_screens
import ./scores_screen
import ./street_screen
import ./welcome { Welcome }

// A button can move under someone's finger, so no single tap gives a point or takes back a report.
// Record a game isn't listed, since it takes a form that the host has filled in.
claim before Server.games.answer(seen: seen) {
  seen.value.is_challenge() or dialog.confirm returned true
}

claim before Server.games.report(outcome: outcome) {
  outcome is :won or dialog.confirm returned true
}

claim before Server.referee.rule { dialog.confirm returned true }
claim before Server.referee.confirm_all { dialog.confirm returned true }

// The page's settings, which an ordinary app leaves as they are.
const config = site.Config {}

// This takes a screen's place if there's no such address, or if a query that the screen awaits is
// refused.
view ErrorPage(error: CallError) at else in Layout {
  // If a session has just ended, the layout is already offering a sign-in.
  if error.kind is :signed_out and not Server.session_ended {
    <Welcome/>
  } else {
    <main class="flow narrow">
      <h1>{error.message}</h1>
      <a href="/">"Back to the party"</a>
    </main>
  }
}
