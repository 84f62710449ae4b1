// The page. Each screen is a view with an address, in one of the files that's imported here.
import calls { CallError }
import site
import ../../src/account
import ./layout { Entrance, Layout }
import ./account_screen
import ./agenda_screen
import ./calendar_screen
import ./clashes_screen
import ./events_screen
import ./people_screen
import ./reset_screens
import ./rotation_screen
import ./settings_screen
import ./sign_in { SignInForm }
import ./week_screen

const config = site.Config {}

// This takes a screen's place if there's no such address, or if a query that the screen awaits is
// refused.
view ErrorPage(error: CallError) at else in Layout {
  <Entrance>
    // If a session has just ended, the layout is already offering a sign-in.
    if error.kind is :signed_out and not Server.session_ended {
      <SignInForm/>
    } else if error.code == "not_set_up" {
      <NotSetUp/>
    } else {
      <h1>{error.message}</h1>
      <a href="/">"Go to this week"</a>
    }
  </Entrance>
}

view NotSetUp() {
  live me = Server.account.me()

  <div class="card stack">
    <h1>"The room book isn't open yet"</h1>
    if @me?.is_secretary == true {
      <p>"Enter the school year, the cycle and the periods, and teachers can start reserving."</p>
      <a class="button primary" href="/settings">"Set it up"</a>
    } else {
      <p>"The school office still has to enter the school year. Please come back later."</p>
    }
    <button on.click={Server.sign_out("/")}>"Sign out"</button>
  </div>
}
