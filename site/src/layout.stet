// The frames that go around the screens.
import avatar { Avatar }
import icons { Icon }
import router
import widgets/dialog
import widgets/toasts
import widgets/tooltips
import ../../src/account
import ../../src/slips
import ./sign_in { SignInAgain }

// Goes around every screen.
pub view Layout(children: view()) {
  <title>"Taught in Every Batch"</title>
  if Server.session_ended { <SignInAgain/> }

  // An invisible screen keeps its typing and its scroll position.
  <div class.signed-out={Server.session_ended}>children()</div>
  <dialog.ConfirmDialog/>
  <toasts.ToastList/>
  <tooltips.Tooltips/>

  // The last title wins, and the screen's may be private.
  if Server.session_ended { <title>"Sign in again"</title> }
}

// Goes around the screens that need no account.
pub view Lobby(children: view()) in Layout { <main class="flow narrow lobby">children()</main> }

// Goes around the screens that do.
pub view Shell(children: view()) in Layout {
  live me = await Server.account.me()

  task live { await Server.follow_changes() }

  <div class="shell">
    <header>
      <a class="brand" href="/"><Icon name={icons.book_open_check}/>"Taught in Every Batch"</a>
      if @me.role is not :student {
        <nav>
          <a href="/" aria-current={current("")}>
            <Icon name={icons.sun}/><span>"Today" <FlagCount/></span>
          </a>
          <a href="/tests" aria-current={current("tests")}>
            <Icon name={icons.clipboard_list}/>
            "Tests"
          </a>
          <a href="/batches" aria-current={current("batches")}>
            <Icon name={icons.school}/>
            "Batches"
          </a>
          <a href="/syllabus" aria-current={current("syllabus")}>
            <Icon name={icons.library}/>
            "Syllabus"
          </a>
          if @me.role is :head {
            <a href="/people" aria-current={current("people")}>
              <Icon name={icons.users}/>"People"
            </a>
          }
        </nav>
      }
      <div class="row end">
        <a class="account" href="/account" aria-label="Your account"><Avatar name={@me.name}/></a>
        <button class="ghost icon" aria-label="Sign out" on.click={Server.sign_out("/")}>
          <Icon name={icons.log_out}/>
        </button>
      </div>
    </header>
    <main class="flow">children()</main>
  </div>
}

view FlagCount() {
  live count = Server.slips.count()

  if @count is some(count) and count > 0 {
    <span class="flag-count">"{count}" <span class="sr-only">" flagged"</span></span>
  }
}

fn current(section: Str) -> Literal? {
  if (router.segments().first() else "") == section { "page" } else { none }
}
