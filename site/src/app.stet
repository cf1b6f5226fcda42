// The page. Each screen is a view with an address, in one of the files that's imported here.
import calls { CallError }
import icons { Icon }
import ./layout { Layout }
import ./account_screen
import ./announce_screen
import ./batches_screen
import ./exam_screen
import ./exams_screen
import ./home_screen
import ./people_screen
import ./plan_screen
import ./reset_screens
import ./sign_in { SignInForm }
import ./syllabus_screen

// This takes a screen's place if there's no such address, or if a query that the screen awaits is
// refused.
view ErrorPage(error: CallError) at else in Layout {
  <div class="stack refusal">
    // If a session has just ended, the layout is already offering a sign-in.
    if error.kind is :signed_out and not Server.session_ended {
      <hgroup class="welcome">
        <Icon name={icons.book_open_check}/>
        <h1>"Taught in Every Batch"</h1>
        <p>
          "A chapter goes on a common test only if every batch that sits it finishes the chapter before the test day."
        </p>
      </hgroup>
      <SignInForm/>
    } else {
      <h1>{error.message}</h1>
      <a href="/">"Go to the first page"</a>
    }
  </div>
}
