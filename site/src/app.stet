// The page. Each screen is a view with an address.
import calls { CallError }
import site
import ./layout { Layout, VisitorFrame }
import ./account_screen
import ./appeals_screen
import ./home_screen
import ./live_screen
import ./people_screen
import ./projector_screen
import ./reset_screens
import ./rounds_screen
import ./sign_in { SignInForm }
import ./students_screen
import ./words_screen

// The page's settings, which an ordinary app leaves as they are.
const config = site.Config {}

// This takes a screen's place if there's no such address, or if a query that the screen awaits is
// refused.
view ErrorPage(error: CallError) at else in Layout {
  <VisitorFrame>
    // If a session has just ended, the layout is already offering a sign-in.
    if error.kind is :signed_out and not Server.session_ended {
      <SignInForm/>
    } else {
      <div class="card stack">
        <h1>{error.message}</h1>
        <a href="/">"Go to your bees"</a>
      </div>
    }
  </VisitorFrame>
}
