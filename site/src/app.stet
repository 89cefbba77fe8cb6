// The page. Each screen is a view with an address. To add one, write it in a file of its own and
// import that file here.
import calls { CallError }
import site
import ./layout { Entrance, Layout }
import ./account_screen
import ./container_screen
import ./containers_screen
import ./draft_editor
import ./draft_screen
import ./import_screen
import ./imports_screen
import ./lines_screen
import ./overview_screen
import ./people_screen
import ./price_book_screen
import ./reset_screens
import ./sign_in { SignInForm }
import ./statement_screen

// The page's settings, which an ordinary app leaves as they are.
const config = site.Config {}

// This takes a screen's place if there's no such address, or if a query that the screen awaits is
// refused.
view ErrorPage(error: CallError) at else in Layout {
  // If a session has just ended, the layout is already offering a sign-in.
  if error.kind is :signed_out and not Server.session_ended {
    <Entrance><SignInForm/></Entrance>
  } else {
    <div class="refusal">
      <h1>{error.message}</h1>
      <a class="button" href="/">"Go to the overview"</a>
    </div>
  }
}
