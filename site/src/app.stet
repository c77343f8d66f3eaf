// The page. Each screen is a view with an address. To add one, write it in a file of its own and
// import that file here.
import calls { CallError }
import site
import ./layout { Layout }
import ./account_screen
import ./customer_screen
import ./customers_screen
import ./home_screen
import ./people_screen
import ./reset_screens
import ./returns_screen
import ./van_screen
import ./welcome { Welcome }

// The language decides how dates are written. The server would write them the American way, so the
// browser draws the first screen too.
const config = site.Config { language: "en-GB", render: :in_browser }

// This takes a screen's place if there's no such address, or if a query that the screen awaits is
// refused.
view ErrorPage(error: CallError) at else in Layout {
  // If a session has just ended, the layout is already offering a sign-in.
  if error.kind is :signed_out and not Server.session_ended {
    <Welcome/>
  } else {
    <div class="empty">
      <h1>{error.message}</h1>
      <p><a href="/">"Back to the vans"</a></p>
    </div>
  }
}
