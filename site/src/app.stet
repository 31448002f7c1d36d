// The page. Each screen is a view with an address. To add one, write it in a file of its own and
// import that file here.
import calls { CallError }
import router
import site
import ./layout { Layout }
import ./account_screen
import ./book_spell_screen
import ./calendar_screen
import ./my_viewings_screen
import ./people_screen
import ./register_screen
import ./reserve_screen
import ./reset_screens
import ./spell_screen
import ./viewing_screen
import ./welcome { Welcome }
import ./work_forms
import ./work_screen
import ./works_screen

// The page's settings, which an ordinary app leaves as they are.
const config = site.Config {}

// This takes a screen's place if there's no such address, or if a query that the screen awaits is
// refused.
view ErrorPage(error: CallError) at else in Layout {
  // If a session has just ended, the layout is already offering a sign-in.
  if error.kind is :signed_out and not Server.session_ended {
    <Welcome/>
  } else {
    <div class="empty">
      <h1>{error.message}</h1>
      if not router.segments().is_empty() { <a href="/">"Go to the works"</a> }
    </div>
  }
}
