// The page. Each screen is a view with an address. To add one, write it in a file of its own and
// import that file here.
import calls { CallError }
import site
import ./layout { Layout }
import ./account_screen
import ./draw_screen
import ./draws_screen
import ./home_screen
import ./mill_screen
import ./people_screen
import ./reset_screens
import ./welcome { WaitingToBeLetIn, Welcome }

// The page keeps Stet's usual settings.
const config = site.Config {}

// This takes a screen's place if there's no such address, or if a query that the screen awaits is
// refused.
view ErrorPage(error: CallError) at else in Layout {
  // If a session has just ended, the layout is already offering a sign-in.
  if error.kind is :signed_out and not Server.session_ended {
    <Welcome/>
  } else if error.code == "not_let_in" {
    <WaitingToBeLetIn/>
  } else {
    <div class="interlude">
      <h1>{error.message}</h1>
      <p><a href="/">"Go to this week"</a></p>
    </div>
  }
}
