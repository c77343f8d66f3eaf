// The frames that go around the screens.
import avatar { Avatar }
import icons { Icon }
import router
import widgets/dialog
import widgets/menus
import widgets/toasts
import ../../src/account
import ./sign_in { SignInAgain }

// Goes around every screen.
pub view Layout(children: view()) {
  <title>"Swap Vans, Save Miles"</title>
  if Server.session_ended { <SignInAgain/> }

  // An invisible screen keeps its typing and its scroll position.
  <div class.signed-out={Server.session_ended}>children()</div>

  // The last title wins, and the screen's may be private.
  if Server.session_ended { <title>"Sign in again"</title> }
}

// Goes around the screens that need an account.
pub view Shell(children: view()) in Layout {
  live name = await Server.account.my_name()
  live is_staff = await Server.account.is_staff()

  task live { await Server.follow_changes() }

  <div class="shell">
    <header>
      <a class="brand" href="/"><Icon name={icons.van}/>"Swap Vans, Save Miles"</a>
      <nav>
        <NavLink href="/"><Icon name={icons.gauge}/>"Vans"</NavLink>
        if @is_staff {
          <NavLink href="/returns"><Icon name={icons.clipboard_check}/>"Returns"</NavLink>
          <NavLink href="/customers"><Icon name={icons.store}/>"Customers"</NavLink>
          <NavLink href="/people"><Icon name={icons.users}/>"People"</NavLink>
        } else {
          <NavLink href="/account"><Icon name={icons.user}/>"Account"</NavLink>
        }
      </nav>
      <div class="row"><AccountMenu name={@name}/></div>
    </header>
    <main class="flow">children()</main>
  </div>
  <dialog.ConfirmDialog/>
  <toasts.ToastList/>
}

view NavLink(href: Href, children: view()) {
  live section = router.segments().first() else ""

  <a href={href} aria-current={if href.text() == "/{@section}" { "page" }}>
    children()
  </a>
}

view AccountMenu(name: Str) {
  <menus.Menu class="ghost" aria-label="Account menu">
    view label() {
      <Avatar name={name}/><span class="wide-only own-name">{name}</span>
    }
    <menus.MenuLink href="/account">"Your account"</menus.MenuLink>
    <menus.MenuItem on.click={Server.sign_out("/")}>"Sign out"</menus.MenuItem>
  </menus.Menu>
}

// Goes around the screens for choosing a password.
pub view Entrance(children: view()) in Layout { <main class="flow narrow">children()</main> }
