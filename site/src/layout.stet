// The frames that go around the screens.
import icons { Icon }
import router
import widgets/dialog
import widgets/toasts
import widgets/tooltips
import ../../src/account
import ./sign_in { SignInAgain }

pub view Layout(children: view()) {
  <title>"Consent by Shares"</title>
  if Server.session_ended { <SignInAgain/> }

  // An invisible screen keeps its typing and its scroll position.
  <div class.signed-out={Server.session_ended}>children()</div>

  // The last title wins, and the screen's may be private.
  if Server.session_ended { <title>"Sign in again"</title> }
}

// For the screens that need no account.
pub view Doorway(children: view()) in Layout { <main class="stack doorway">children()</main> }

pub view Office(children: view()) in Layout {
  live me = await Server.account.me()

  // Shows what the rest of the office records, as they record it.
  task live { await Server.follow_changes() }

  <div class="shell">
    <header>
      <a class="brand" href="/"><Icon name={icons.chart_pie}/>"Consent by Shares"</a>
      <nav>
        <a href="/" aria-current={if is_in("leases") { "page" }}>
          <Icon name={icons.file_pen_line}/>"Leases"
        </a>
        <a href="/tracts" aria-current={if is_in("tracts") { "page" }}>
          <Icon name={icons.map}/>"Tracts"
        </a>
        <a href="/owners" aria-current={if is_in("owners") { "page" }}>
          <Icon name={icons.book_user}/>"Owners"
        </a>
        if @me.is_officer {
          <a href="/staff" aria-current={if is_in("staff") { "page" }}>
            <Icon name={icons.users}/>"Staff"
          </a>
        }
      </nav>
      <div class="row">
        <a class="button ghost" href="/account" aria-label="Your account">
          <Icon name={icons.circle_user}/><span class="wide-only own-name">{@me.name}</span>
        </a>
        <button
          class="ghost icon"
          aria-label="Sign out"
          data-tip="Sign out"
          on.click={Server.sign_out("/")}
        >
          <Icon name={icons.log_out}/>
        </button>
      </div>
    </header>
    <main class="flow">children()</main>
  </div>
  <dialog.ConfirmDialog/>
  <toasts.ToastList/>
  <tooltips.Tooltips/>
}

fn is_in(section: Str) -> Bool { (router.segments().first() else "leases") == section }
