// The frames that go around the screens.
import avatar { Avatar }
import icons { Icon }
import router
import widgets/dialog
import widgets/menus
import widgets/toasts
import widgets/tooltips
import ../../src/account
import ./sign_in { SignInAgain }

// Goes around every screen, including those for visitors.
pub view Layout(children: view()) {
  <title>"The Shared Car Log"</title>
  if Server.session_ended { <SignInAgain/> }

  // An invisible screen keeps its typing and its scroll position.
  <div class.signed-out={Server.session_ended}>children()</div>

  // The last title wins, and the screen's may be private.
  if Server.session_ended { <title>"Sign in again"</title> }
}

// Goes around a visitor's forms.
pub view Narrow(children: view()) in Layout { <main class="flow narrow">children()</main> }

// Goes around the screens that need an account.
pub view Shell(children: view()) in Layout {
  live me = await Server.account.me()

  task live { await Server.follow_changes() }

  <div class="shell">
    <header>
      <a class="brand" href="/"><Icon name={icons.gauge}/>"Car Log"</a>
      <nav>
        <NavLink section=""><Icon name={icons.car_front}/>"Cars"</NavLink>
        <NavLink section="trips"><Icon name={icons.route}/>"My trips"</NavLink>
        if @me.is_clerk {
          <NavLink section="review"><Icon name={icons.clipboard_check}/>"Review"</NavLink>
          <NavLink section="report"><Icon name={icons.file_spreadsheet}/>"Report"</NavLink>
          <NavLink section="statements">
            <Icon name={icons.receipt_pound_sterling}/>"Statements"
          </NavLink>
          <NavLink section="people"><Icon name={icons.users}/>"People"</NavLink>
        } else {
          <NavLink section="charges">
            <Icon name={icons.receipt_pound_sterling}/>"My charges"
          </NavLink>
        }
      </nav>
      <div class="row account"><AccountMenu name={@me.name}/></div>
    </header>
    <main class="flow">children()</main>
  </div>
  <dialog.ConfirmDialog/>
  <toasts.ToastList/>
  <tooltips.Tooltips/>
}

view NavLink(section: Str, children: view()) {
  // A car's sheets are under the first screen.
  live current = match router.segments() {
    [] | ["cars", ..] => ""
    [first, ..] => Text(first)
  }

  <a href="/{section}" aria-current={if @current == section { "page" }}>
    children()
  </a>
}

view AccountMenu(name: Str) {
  <menus.Menu class="ghost" aria-label="Account">
    view label() {
      <Avatar name={name}/><span class="wide-only own-name">{name}</span>
    }
    <menus.MenuLink href="/account">"Your account"</menus.MenuLink>
    <menus.MenuItem on.click={Server.sign_out("/")}>"Sign out"</menus.MenuItem>
  </menus.Menu>
}

// An input and its label. If what's typed is refused, Stet puts the reason after the label, inside
// the div.
pub view Field(label: Str, ...input) {<div><label>{label} <input .../></label></div>}
