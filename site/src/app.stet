// The page. Each screen is a view with an address. To add one, write it in a file of its own and
// import that file here.
import calls { CallError }
import site
import ./layout { Lobby, Shell }
import ./account_screen
import ./catalog_screen
import ./new_request_screen
import ./overview_screen
import ./page_screen
import ./people_screen
import ./request_screen
import ./requests_screen
import ./reset_screens
import ./sign_in { SignInForm }

const config = site.Config {}

// This takes a screen's place if there's no such address, or if a query that the screen awaits is
// refused.
view ErrorPage(error: CallError) at else in Shell {
  // If a session has just ended, the layout is already offering a sign-in.
  if error.kind is :signed_out and not Server.session_ended {
    <Lobby><SignInForm/></Lobby>
  } else if error.code == "no_team" {
    <WaitingForTeam/>
  } else {
    <h1>{error.message}</h1>
    <p><a href="/">"Go to the pages"</a></p>
  }
}

view WaitingForTeam() {
  <div class="card stack sign-in">
    <h1>"You're nearly in"</h1>
    <p>"An engineer has to put you on a team first. Ask one to find you under People."</p>
    <button on.click={Server.sign_out("/")}>"Sign out"</button>
  </div>
}
