// The frames that go around the screens.
import avatar { Avatar }
import icons { Icon }
import router
import widgets/dialog
import widgets/menus
import widgets/toasts
import widgets/tooltips
import ../../src/account
import ./sign_in { SignInAgain }

// Goes around every screen.
pub view Layout(children: view()) {
  <title>"Page Weight Allowance"</title>
  if Server.session_ended { <SignInAgain/> }

  // An invisible screen keeps its typing and its scroll position.
  <div class.signed-out={Server.session_ended}>children()</div>
  <dialog.ConfirmDialog/>
  <toasts.ToastList/>
  <tooltips.Tooltips/>

  // The last title wins, and the screen's may be private.
  if Server.session_ended { <title>"Sign in again"</title> }
}

// Goes around the screens that a visitor can open.
pub view VisitorLayout(children: view()) in Layout { <Lobby>children()</Lobby> }

pub view Lobby(children: view()) {
  <main class="flow narrow lobby">
    <hgroup class="masthead">
      <Icon name={icons.scale}/>
      <p class="nameplate">"Page Weight Allowance"</p>
      <p>"The request desk for scripts on our website"</p>
    </hgroup>
    children()
  </main>
}

// Goes around the screens where the work is done.
pub view Shell(children: view()) in Layout {
  live me = await Server.account.me()
  live section = Text(router.segments().first() else "")

  // A page's room changes as other people approve and withdraw, so every screen follows along.
  task live { await Server.follow_changes() }

  <div class="shell">
    <header>
      <a class="brand" href="/"><Icon name={icons.scale}/>"Page Weight Allowance"</a>
      <nav>
        <a href="/" aria-current={if @section is "" | "pages" { "page" }}>
          <Icon name={icons.newspaper}/>
          "Pages"
        </a>
        <a href="/requests" aria-current={if @section is "requests" | "new-request" { "page" }}>
          <Icon name={icons.inbox}/>
          "Requests"
        </a>
        <a href="/catalog" aria-current={if @section == "catalog" { "page" }}>
          <Icon name={icons.library}/>
          "Catalog"
        </a>
        if @me.role.is_engineer() {
          <a href="/people" aria-current={if @section == "people" { "page" }}>
            <Icon name={icons.users}/>
            "People"
          </a>
        }
      </nav>
      <AccountMenu me={@me}/>
    </header>
    <main class="flow">children()</main>
  </div>
}

view AccountMenu(me: account.Me) {
  <menus.Menu class="ghost account" aria-label="Account">
    view label() {
      <Avatar name={me.name}/>
      <span class="wide-only">{me.name} <small>{me.role.label}</small></span>
    }
    <menus.MenuLink href="/account">"Your account"</menus.MenuLink>
    <menus.MenuItem on.click={Server.sign_out("/")}>"Sign out"</menus.MenuItem>
  </menus.Menu>
}

// An input and its label. If what's typed is refused, Stet puts the reason after the label, inside
// the div.
pub view Field(label: Str, ...input) {<div><label>{label} <input .../></label></div>}
