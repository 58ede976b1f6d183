// What the screens share.
import avatar { Avatar }
import icons { Icon }
import router
import widgets/dialog
import widgets/menus
import widgets/toasts
import ../../src/account { Me }
import ../../src/archive
import ./sign_in { SignInAgain }

const app_name = "Called in Proper Order"

// Goes around every screen.
pub view Layout(children: view()) {
  <title>{app_name}</title>
  if Server.session_ended { <SignInAgain/> }

  // An invisible screen keeps its typing and its scroll position.
  <div class.signed-out={Server.session_ended}>children()</div>
  <dialog.ConfirmDialog/>
  <toasts.ToastList/>

  // The last title wins, and the screen's may be private.
  if Server.session_ended { <title>"Sign in again"</title> }
}

// Goes around the screens that need an account.
pub view Shell(children: view()) in Layout {
  live me = await Server.account.me()

  task live { await Server.follow_changes() }

  <div class="shell">
    <header class="dark">
      <a class="brand" href="/"><Icon name={icons.phone_outgoing}/>"Proper Order"</a>
      <nav>
        if @me.works_the_desk {
          <a href="/" aria-current={current("")}><Icon name={icons.headset}/>"Desk"</a>
          <a href="/trips" aria-current={current("trips")}><Icon name={icons.plane}/>"Trips"</a>
          <FairnessLink/>
          <a href="/crew" aria-current={current("crew")}><Icon name={icons.users}/>"Crew"</a>
        } else {
          <a href="/" aria-current={current("")}><Icon name={icons.phone}/>"Your calls"</a>
        }
        if @me.supervises {
          <a href="/settings" aria-current={current("settings")}>
            <Icon name={icons.settings}/>"Settings"
          </a>
          <a href="/people" aria-current={current("people")}>
            <Icon name={icons.key_round}/>"People"
          </a>
        }
      </nav>
      <div class="row"><AccountMenu me={@me}/></div>
    </header>
    <main class="flow">children()</main>
  </div>
}

fn current(section: Str) -> Literal? {
  if (router.segments().first() else "") == section { "page" } else { none }
}

view FairnessLink() {
  live waiting = Server.archive.waiting_count()

  <a href="/fairness" aria-current={current("fairness")}>
    <Icon name={icons.scale}/>
    "Fairness"
    if @waiting is some(count) and count > 0 {
      <span class="badge count" title="Waiting for a ruling">{count}</span>
    }
  </a>
}

view AccountMenu(me: Me) {
  <menus.Menu aria-label="Account menu" class="ghost">
    view label() {
      <Avatar name={me.name}/><span class="wide-only">{me.name}</span>
    }
    <menus.MenuLink href="/account">"Your account"</menus.MenuLink>
    <menus.MenuItem on.click={Server.sign_out("/")}>"Sign out"</menus.MenuItem>
  </menus.Menu>
}

// Goes around the screens for someone who isn't signed in.
pub view Doorway(children: view()) in Layout { <Door>children()</Door> }

pub view Door(children: view()) {
  <div class="door">
    <aside>
      <Icon name={icons.phone_outgoing}/>
      <strong>{app_name}</strong>
      <p>
        "Uncovered trips, offered by seniority, with a record that shows whether anyone was passed over."
      </p>
    </aside>
    <main class="stack">children()</main>
  </div>
}

// An input and its label. If what's typed is refused, Stet puts the reason after the label, inside
// the div.
pub view Field(label: Str, ...input) {<div><label>{label} <input .../></label></div>}
