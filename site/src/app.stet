// The page. Each screen is a view with an address. To add one, write it in a file of its own and
// import that file here.
import calls { CallError }
import site
import widgets/dialog
import ../../src/chapters
import ../../src/drafting
import ../../src/serials
import ./account_screen
import ./board_screen
import ./chapters_screen
import ./desk_screen
import ./guesses_screen
import ./help_screen
import ./layout { Layout }
import ./people_screen
import ./reset_screens
import ./shelf_screen
import ./standings_screen
import ./trends_screen
import ./welcome { Welcome }

// None of these can be undone, so the editor is always asked first.
claim before Server.chapters.post() { dialog.confirm returned true }
claim before Server.drafting.publish() { dialog.confirm returned true }
claim before Server.serials.delete() { dialog.confirm returned true }

// The page's settings, which an ordinary app leaves as they are.
const config = site.Config {}

// This takes a screen's place if there's no such address, or if a query that the screen awaits is
// refused.
view ErrorPage(error: CallError) at else in Layout {
  // If a session has just ended, the layout is already offering a sign-in.
  if error.kind is :signed_out and not Server.session_ended {
    <Welcome/>
  } else {
    <main class="flow narrow">
      <h1>{error.message}</h1>
      <a href="/">"Back to the serials"</a>
    </main>
  }
}
