// What the screens share.
import avatar { Avatar }
import icons { Icon }
import router
import widgets/dialog
import widgets/menus
import widgets/toasts
import widgets/tooltips
import ../../src/account
import ./sign_in { SignInAgain }

// Goes around every screen.
pub view Layout(children: view()) {
  <title>"Why the Score Moved"</title>
  if Server.session_ended { <SignInAgain/> }

  // An invisible screen keeps its typing and its scroll position.
  <div class.signed-out={Server.session_ended}>
    children()
    <dialog.ConfirmDialog/>
    <toasts.ToastList/>
    <tooltips.Tooltips/>
  </div>

  // The last title wins, and the screen's may be private.
  if Server.session_ended { <title>"Sign in again"</title> }
}

// Goes around the screens that need an account.
pub view Shell(children: view()) in Layout {
  live me = await Server.account.me()

  // Shows answers as they come in, and a round as it opens or closes.
  task live { await Server.follow_changes() }

  <div class="shell">
    <header>
      <Brand/>
      if @me.role is not :client {
        <nav>
          <NavLink section=""><Icon name={icons.gauge}/>"Overview"</NavLink>
          <NavLink section="compare"><Icon name={icons.git_compare_arrows}/>"Compare"</NavLink>
          <NavLink section="rounds"><Icon name={icons.calendar_range}/>"Rounds"</NavLink>
          <NavLink section="companies"><Icon name={icons.building_2}/>"Companies"</NavLink>
          <NavLink section="clients"><Icon name={icons.users}/>"Clients"</NavLink>
          <NavLink section="people"><Icon name={icons.key_round}/>"People"</NavLink>
        </nav>
      }
      <menus.Menu class="ghost end" aria-label="Account menu">
        view label() {
          <Avatar name={@me.name}/>
          <span class="wide-only">{@me.name}</span>
        }
        <menus.MenuLink href="/account">"Your account"</menus.MenuLink>
        <menus.MenuItem on.click={Server.sign_out("/")}>"Sign out"</menus.MenuItem>
      </menus.Menu>
    </header>
    <main class="flow" class.for-client={@me.role is :client}>children()</main>
  </div>
}

view NavLink(section: Str, children: view()) {
  <a
    href={if section.is_empty() { "/" } else { "/{section}" }}
    aria-current={if (router.segments().first() else "") == section { "page" }}
  >
    children()
  </a>
}

view Brand() {
  <a class="brand" href="/"><Icon name={icons.chart_candlestick}/>"Why the Score Moved"</a>
}

// Goes around what a visitor sees.
pub view VisitorLayout(children: view()) in Layout { <Doorway>children()</Doorway> }

pub view Doorway(children: view()) {
  <main class="doorway stack">
    <Brand/>
    children()
  </main>
}

// An input and its label. If what's typed is refused, Stet puts the reason after the label, inside
// the div.
pub view Field(label: Str, ...input) {<div><label>{label} <input .../></label></div>}
