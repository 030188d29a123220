// The page. Each screen is a view with an address. To add one, write it in a file of its own and
// import that file here.
import calls { CallError }
import site
import ./layout { Layout }
import ./account_screen
import ./ballot_screen
import ./draft_screen
import ./home_screen
import ./people_screen
import ./reset_screens
import ./sign_in { SignInForm }

// Members may share a computer, and nobody else is to see a lead's unsaved draft.
const config = site.Config { erase_unsent_at_sign_out: true }

// This takes a screen's place if there's no such address, or if a query that the screen awaits is
// refused.
view ErrorPage(error: CallError) at else in Layout {
  // This is drawn in whichever of the refused screen's layouts loaded, so it brings its own
  // margins.
  <div class="lobby">
    // If a session has just ended, the layout is already offering a sign-in.
    if error.kind is :signed_out and not Server.session_ended {
      <SignInForm/>
    } else {
      <h1>{error.message}</h1>
      <p><a href="/">"Back to the ballots"</a></p>
    }
  </div>
}
