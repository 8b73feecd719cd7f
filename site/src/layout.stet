// What the screens share.
import avatar { Avatar }
import icons { Icon }
import router
import widgets/dialog
import widgets/toasts
import widgets/tooltips
import ../../src/account
import ./sign_in { SignInAgain }

// Goes around every screen, including the sign-in form.
pub view Layout(children: view()) {
  <title>"Night Chains"</title>
  if Server.session_ended { <SignInAgain/> }

  // An invisible screen keeps its typing and its scroll position.
  <div class.signed-out={Server.session_ended}>children()</div>
  <dialog.ConfirmDialog/>
  <toasts.ToastList/>
  <tooltips.Tooltips/>

  // The last title wins, and the screen's may be private.
  if Server.session_ended { <title>"Sign in again"</title> }
}

// Goes around the small forms that need no account.
pub view Narrow(children: view()) in Layout { <main class="flow narrow">children()</main> }

// Goes around the screens that need an account.
pub view Shell(children: view()) in Layout {
  live me = await Server.account.me()

  // Beds come and go while a screen is open.
  task live { await Server.follow_changes() }

  <div class="shell">
    <header>
      <a class="brand" href="/"><Icon name={icons.bike}/>"Night Chains"</a>
      <nav>
        if @me.allowed.has(:plan) {
          <NavLink section="plan"><Icon name={icons.map_pinned}/>"Plan"</NavLink>
          <NavLink section="tours"><Icon name={icons.tickets}/>"Tours"</NavLink>
        }
        if @me.allowed.has(:host) {
          <NavLink section="arrivals"><Icon name={icons.door_open}/>"Arrivals"</NavLink>
          <NavLink section="beds"><Icon name={icons.bed_double}/>"Beds"</NavLink>
        }
        if @me.allowed.has(:plan) {
          <NavLink section="route"><Icon name={icons.route}/>"Route"</NavLink>
        }
        if @me.allowed.has(:manage) {
          <NavLink section="people"><Icon name={icons.users}/>"People"</NavLink>
        }
      </nav>
      <div class="row">
        <a class="me" href="/account" aria-label="Your account">
          <Avatar name={@me.name}/>
          <span class="wide-only">{@me.name}</span>
        </a>
        // This waits for unfinished saves itself, and holds even if the tab is closed meanwhile.
        <button class="ghost small" on.click={Server.sign_out("/")}>"Sign out"</button>
      </div>
    </header>
    <main class="flow">children()</main>
  </div>
}

view NavLink(section: Str, children: view()) {
  <a href="/{section}" aria-current={if router.segments().first() == section { "page" }}>
    children()
  </a>
}

// An input and its label. If what's typed is refused, Stet puts the reason after the label, inside
// the div.
pub view Field(label: Str, ...input) {<div><label>{label} <input .../></label></div>}

// The foot of a dialog's form. `children` are any further buttons.
pub view DialogButtons(save: Str = "Save", on.cancel, children: view()) {
  <footer>
    children()
    <button type="button" on.click={on.cancel()}>"Cancel"</button>
    <button class="primary">{save}</button>
  </footer>
}
