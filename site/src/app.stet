// The page. Each screen is a view with an address. To add one, write it in a file of its own and
// import that file here.
import calls { CallError }
import site
import ./layout { Layout, Lobby }
import ./account_screen
import ./count_screen
import ./day_screen
import ./history_screen
import ./home_screen
import ./loading_screens
import ./people_screen
import ./products_screen
import ./reset_screens
import ./sign_in { SignInForm }

// Only the browser writes dates and numbers the Indian way, so nothing is drawn ahead of it.
const config = site.Config { render: :in_browser }

// This takes a screen's place if there's no such address, or if a query that the screen awaits is
// refused.
view ErrorPage(error: CallError) at else in Layout {
  // If a session has just ended, the layout is already offering a sign-in.
  if error.kind is :signed_out and not Server.session_ended {
    <Lobby><SignInForm/></Lobby>
  } else {
    <div class="card stack refusal">
      <h1>{error.message}</h1>
      <a href="/">"Go to the first screen"</a>
    </div>
  }
}
