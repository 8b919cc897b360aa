// What the screens share.
import avatar { Avatar }
import icons { Icon }
import router
import widgets/dialog
import widgets/menus
import widgets/toasts
import ../../src/account { Me }
import ./sign_in { SignInAgain }

// Goes around every screen.
pub view Layout(children: view()) {
  <title>"Kind Words Before Port"</title>
  if Server.session_ended { <SignInAgain/> }

  // An invisible screen keeps its typing and its scroll position.
  <div class.signed-out={Server.session_ended}>
    children()
    <dialog.ConfirmDialog/>
    <toasts.ToastList/>
  </div>

  // The last title wins, and the screen's may be private.
  if Server.session_ended { <title>"Sign in again"</title> }
}

// Goes around the screens that need no account.
pub view VisitorLayout(children: view()) in Layout { <main class="flow narrow">children()</main> }

// Goes around the screens that aren't about one voyage.
pub view ShipLayout(children: view()) in Layout {
  live me = await Server.account.me()

  <Frame me={@me}>
    view links() {
      <NavLink to="/" is_current={router.segments().is_empty()}>
        <Icon name={icons.compass}/>
        "Voyages"
      </NavLink>
      if @me.role is not :trainee {
        <NavLink to="/people" is_current={router.segments() == ["people"]}>
          <Icon name={icons.users}/>
          "People"
        </NavLink>
      }
    }
    children()
  </Frame>
}

// The bar and the page under it, for someone who is signed in. On a phone the links move to the
// bottom.
pub view Frame(me: Me, links: view(), children: view()) {
  task live { await Server.follow_changes() }

  <div class="shell">
    <header>
      <a class="brand" href="/"><Icon name={icons.sailboat}/>"Kind Words"</a>
      <nav>links()</nav>
      <menus.Menu class="ghost" aria-label="Your account">
        view label() {
          <Avatar name={me.name}/>
          <span class="wide-only">{me.name}</span>
        }
        <menus.MenuLink href="/account">"Change password"</menus.MenuLink>
        if me.role is :trainee {
          <menus.MenuLink href="/account#passes">"Your boarding passes"</menus.MenuLink>
        }
        <menus.MenuItem on.click={Server.sign_out("/")}>"Sign out"</menus.MenuItem>
      </menus.Menu>
    </header>
    <main class="flow">children()</main>
  </div>
}

pub view NavLink(to: Href, is_current: Bool, children: view()) {
  <a href={to} aria-current={if is_current { "page" }}>
    children()
  </a>
}

// An input and its label. If what's typed is refused, Stet puts the reason after the label, inside
// the div.
pub view Field(label: Str, ...input) {<div><label>{label} <input .../></label></div>}

// The end of a form that's in a dialog.
pub view DialogButtons(accept: Str, on.cancel) {
  <footer>
    <button type="button" on.click={on.cancel()}>"Cancel"</button>
    <button class="primary">{accept}</button>
  </footer>
}
