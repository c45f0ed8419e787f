// The page. Each screen is a view with an address. To add one, write it in a file of its own and
// import that file here.
import calls { CallError }
import site
import ./layout { Layout }
import ./account_screen
import ./board_screen
import ./my_hours_screen
import ./people_screen
import ./post_screen
import ./reset_screens
import ./shift_screen
import ./sign_in { SignInForm }
import ./timesheet_screen

// The page's settings, which an ordinary app leaves as they are.
const config = site.Config {}

// This takes a screen's place if there's no such address, or if a query that the screen awaits is
// refused.
view ErrorPage(error: CallError) at else in Layout {
  <main class="flow narrow">
    // If a session has just ended, the layout is already offering a sign-in.
    if error.kind is :signed_out and not Server.session_ended {
      <SignInForm/>
    } else if error.code == "newcomer" {
      <WaitingRoom/>
    } else {
      <h1>{error.message}</h1>
      <a href="/">"Go to the board"</a>
    }
  </main>
}

view WaitingRoom() {
  task live { await Server.follow_changes() }

  <div class="card stack sign-in">
    <h1>"You're nearly in"</h1>
    <p>"Ask your manager to let you in. The board will appear here as soon as they have."</p>
    <button on.click={Server.sign_out("/")}>"Sign out"</button>
  </div>
}
