// The page. Each screen is a view with an address. To add one, write it in a file of its own and
// import that file here.
import calls { CallError }
import site
import ./closed_screen
import ./layout { Branded, Doorway }
import ./account_screen
import ./home_screen
import ./new_recall_screen
import ./people_screen
import ./recall_screen
import ./reset_screens
import ./sign_in { SignInForm }
import ./ward_detail_screen
import ./wards_screen

const config = site.Config {}

// This takes a screen's place if there's no such address, or if a query that the screen awaits is
// refused.
view ErrorPage(error: CallError) at else in Doorway {
  // If a session has just ended, the layout is already offering a sign-in.
  if error.kind is :signed_out and not Server.session_ended {
    // The Shell has been refused too, so this has no frame but its own.
    <Branded><SignInForm/></Branded>
  } else {
    <div class="empty">
      <h1>{error.message}</h1>
      <a class="button" href="/">"Go to the open recalls"</a>
    </div>
  }
}
