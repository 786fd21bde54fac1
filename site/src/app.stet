// The page. Each screen is a view with an address, in one of the files that are imported here.
import calls { CallError }
import ./layout { FormLayout }
import ./account_screen
import ./catalog_screen
import ./log_screen
import ./maker_screens
import ./member_screen
import ./people_screen
import ./product_screen
import ./rankings_screen
import ./reset_screens
import ./sign_in { SignInForm }
import ./ties_screen

// This takes a screen's place if there's no such address, or if a query that the screen awaits is
// refused.
view ErrorPage(error: CallError) at else in FormLayout {
  // If a session has just ended, the layout is already offering a sign-in.
  if error.kind is :signed_out and not Server.session_ended {
    <SignInForm/>
  } else {
    <h1>{error.message}</h1>
    <a href="/">"Go to the rankings"</a>
  }
}
