// The page. Each screen is a view with an address.
import calls { CallError }
import site
import ./layout { Layout }
import ./account_screen
import ./candidates_screen
import ./home_screen
import ./key_screen
import ./new_exam_screen
import ./people_screen
import ./questions_screen
import ./rechecks_screen
import ./regrade_screen
import ./releases_screen
import ./reset_screens
import ./result_screen
import ./sign_in { Welcome }

// An examiner's unsaved edits are as secret as a draft, and a candidate may use the device next.
const config = site.Config { erase_unsent_at_sign_out: true }

// This takes a screen's place if there's no such address, or if a query that the screen awaits is
// refused.
view ErrorPage(error: CallError) at else in Layout {
  // If a session has just ended, the layout is already offering a sign-in.
  if error.kind is :signed_out and not Server.session_ended {
    <Welcome/>
  } else {
    <main class="flow narrow">
      <h1>{error.message}</h1>
      <a href="/">"Go to the first page"</a>
    </main>
  }
}
