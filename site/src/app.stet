// The page. Each screen is a view with an address. To add one, write it in a file of its own and
// import that file here.
import calls { CallError }
import site
import ../../share/appraisal
import ../../share/cost
import ../../share/shadow
import ./layout { Plain }
import ./account_screen
import ./approvals_screen
import ./breakdown_screen
import ./breakdowns_screen
import ./demand_screen
import ./overview_screen
import ./people_screen
import ./planner/screens
import ./plant_screen
import ./reset_screens
import ./shutdown_screen
import ./shutdowns_screen
import ./sign_in { SignInForm }

// No screen asks for a quote on a schedule of its own. The prices that are shown come from
// functions that are proved to count the whole plan, and `rivals` only compares.
claim never uses cost.quotes_in except [appraisal.Search.quotes, shadow.shadows_for]

claim never uses cost.quote except [appraisal.appraise, appraisal.quote_for, appraisal.rivals]

// The page's settings, which an ordinary app leaves as they are.
const config = site.Config {}

// This takes a screen's place if there's no such address, or if a query that the screen awaits is
// refused.
view ErrorPage(error: CallError) at else in Plain {
  // If a session has just ended, the layout is already offering a sign-in.
  if error.kind is :signed_out and not Server.session_ended {
    <SignInForm/>
  } else {
    <h1>{error.message}</h1>
    <a href="/">"Go to the overview"</a>
  }
}
