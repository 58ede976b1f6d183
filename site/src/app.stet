// The page. Each screen is a view with an address. To add one, write it in a file of its own and
// import that file here.
import calls { CallError }
import site
import ./layout { Door, Layout }
import ./account_screen
import ./crew_forms
import ./crew_import_screen
import ./crew_list_screen
import ./crew_member_screen
import ./fairness_screen
import ./home_screen
import ./new_trip_screen
import ./people_screen
import ./reset_screens
import ./roster_import_screen
import ./settings_screen
import ./sign_in { SignInForm }
import ./trip_screen
import ./trips_screen

const config = site.Config {}

// This takes a screen's place if there's no such address, or if a query that the screen awaits is
// refused.
view ErrorPage(error: CallError) at else in Layout {
  // If a session has just ended, the layout is already offering a sign-in.
  <Door>
    if error.kind is :signed_out and not Server.session_ended {
      <SignInForm/>
    } else {
      <h1>{error.message}</h1>
      <a href="/">"Back to the start"</a>
    }
  </Door>
}
