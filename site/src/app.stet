// The page. Each screen is a view with an address.
import calls { CallError }
import site
import ./account_screen
import ./buildings_screen
import ./days_screen
import ./home_screens
import ./layout { Layout }
import ./move_screen
import ./people_screen
import ./plan_screen
import ./reset_screens
import ./review_screen
import ./roster_screen
import ./schedule_screen
import ./start_screen
import ./welcome { Welcome }
import ./work_list_screen

const config = site.Config {}

// This takes a screen's place if there's no such address, or if a query that the screen awaits is
// refused.
view ErrorPage(error: CallError) at else in Layout {
  // If a session has just ended, the layout is already offering a sign-in.
  if error.kind is :signed_out and not Server.session_ended {
    <Welcome/>
  } else {
    <main class="flow narrow">
      <h1>{error.message}</h1>
      <a href="/">"Back to the start"</a>
    </main>
  }
}
