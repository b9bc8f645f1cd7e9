// What the screens share.
import icons { Icon }
import router
import widgets/dialog
import widgets/toasts
import widgets/tooltips
import ../../src/account
import ../../src/notices
import ./notice_list { NoticeList }
import ./run_steps { RunDialog }
import ./sign_in { SignInAgain }

// Goes around every screen.
pub view Layout(children: view()) {
  <title>"Who Is in the Shaft"</title>
  if Server.session_ended { <SignInAgain/> }

  // An invisible screen keeps its typing and its scroll position.
  <div class.signed-out={Server.session_ended}>children()</div>

  // The last title wins, and the screen's may be private.
  if Server.session_ended { <title>"Sign in again"</title> }
}

// Goes around the screens that need an account.
pub view Shell(children: view()) in Layout {
  live me = await Server.account.me()
  live unread = await Server.notices.mine()

  task live { await Server.follow_changes() }

  <div class="shell">
    <header>
      <a class="brand" href="/">"Who Is in the Shaft"</a>
      <nav>
        <a href="/" aria-current={current("")}><Icon name={icons.building_2}/>"Roster"</a>
        <a href="/coming" aria-current={current("coming")}>
          <Icon name={icons.calendar_days}/>"Coming up"
        </a>
        if @me.is_foreman {
          <a href="/crew" aria-current={current("crew")}>
            <Icon name={icons.users}/>
            "Crew"
            if @me.chores.newcomers > 0 {
              <span class="badge warning">"{@me.chores.newcomers} waiting"</span>
            }
          </a>
          <a href="/site" aria-current={current("site")}>
            <Icon name={icons.sliders_horizontal}/>"Site"
          </a>
        }
      </nav>
      <div class="row">
        <a class="button ghost" href="/account" aria-label="Your account">
          <Icon name={icons.hard_hat}/><span class="wide-only">{@me.name}</span>
        </a>
        <button class="ghost" on.click={Server.sign_out("/")}>"Sign out"</button>
      </div>
    </header>
    <div>
      <NoticeList unread={@unread}/>
      children()
    </div>
  </div>
  <RunDialog/>
  <dialog.ConfirmDialog/>
  <toasts.ToastList/>
  <tooltips.Tooltips/>
}

fn current(section: Str) -> Literal? {
  if (router.segments().first() else "") == section { "page" } else { none }
}

// An input and its label. If what's typed is refused, Stet puts the reason after the label, inside
// the div.
pub view Field(label: Str, ...input) {<div><label>{label} <input .../></label></div>}
