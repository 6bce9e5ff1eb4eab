// What the screens share.
import icons { Icon }
import router
import widgets/dialog
import widgets/toasts
import ../../src/afternoon
import ../../src/players
import ./playing_as { link_for }
import ./sign_in { SignInAgain }

// Goes around every screen.
pub view Layout(children: view()) {
  <title>"Odds Against Evens"</title>
  if Server.session_ended { <SignInAgain/> }

  // An invisible screen keeps its typing and its scroll position.
  <div class.signed-out={Server.session_ended}>
    <div class="bunting"></div>
    children()
  </div>

  // The last title wins, and the screen's may be private.
  if Server.session_ended { <title>"Sign in again"</title> }
}

// Goes around the screens that need no account.
pub view Narrow(children: view()) in Layout {
  <main class="flow narrow">children()</main>
}

// Goes around the screens that need an account.
pub view Shell(children: view()) in Layout {
  live me = await Server.players.me()
  live waiting_count = await Server.afternoon.waiting_count()
  live dispute_count = await Server.afternoon.dispute_count()
  live ward_id = router.query("ward")

  task live { await Server.follow_changes() }

  <div class="shell">
    <header>
      <a class="brand" href="/"><Wordmark/></a>
      <nav>
        <a href={link_for(@ward_id, "/")} aria-current={current_if("")}>
          <Icon name={icons.swords}/>
          "Play"
          <WaitingCount count={@waiting_count}/>
        </a>
        <a href={link_for(@ward_id, "/street")} aria-current={current_if("street")}>
          <Icon name={icons.house}/>"Street"
        </a>
        <a href={link_for(@ward_id, "/scores")} aria-current={current_if("scores")}>
          <Icon name={icons.trophy}/>"Scores"
        </a>
        if @me.is_host {
          <a href="/host" aria-current={current_if("host")}>
            <Icon name={icons.gavel}/>
            "Host"
            <WaitingCount count={@dispute_count}/>
          </a>
        }
      </nav>
      <a class="button ghost account-link" href="/account" aria-label="Your account">
        <Icon name={icons.circle_user}/>
        <span class="wide-only">{@me.name}</span>
      </a>
    </header>
    <main class="flow">children()</main>
  </div>
  <dialog.ConfirmDialog/>
  <toasts.ToastList/>
}

pub view WaitingCount(count: Int) {
  if count > 0 {
    <span class="waiting-count">"{count}" <span class="sr-only">" waiting for you"</span></span>
  }
}

fn current_if(section: Str) -> Literal? {
  if (router.segments().first() else "") == section { "page" } else { none }
}

pub view Wordmark() {
  <span class="wordmark">
    <span class="odd">"Odds"</span>
    <small>" against "</small>
    <span class="even">"Evens"</span>
  </span>
}

// An input and its label. If what's typed is refused, Stet puts the reason after the label, inside
// the div.
pub view Field(label: Str, ...input) {<div><label>{label} <input .../></label></div>}
