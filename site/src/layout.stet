// What the screens share.
import icons { Icon }
import router
import widgets/dialog
import widgets/menus
import widgets/toasts
import ../../src/account
import ./face { Face }
import ./sign_in { SignInAgain }

// Goes around every screen.
pub view Layout(children: view()) {
  <title>"Character Bee"</title>
  if Server.session_ended { <SignInAgain/> }

  // An invisible screen keeps its typing and its scroll position.
  <div class.signed-out={Server.session_ended}>children()</div>
  <dialog.ConfirmDialog/>
  <toasts.ToastList/>

  // The last title wins, and the screen's may be private.
  if Server.session_ended { <title>"Sign in again"</title> }
}

// Goes around the screens that a visitor may see.
pub view VisitorLayout(children: view()) in Layout { <VisitorFrame>children()</VisitorFrame> }

pub view VisitorFrame(children: view()) {
  <main class="flow narrow visitor">
    <Brand/>
    children()
  </main>
}

// Goes around the screens that need an account, and aren't about one bee.
pub view PlainLayout(children: view()) in Layout {
  live name = await Server.account.my_name()
  live is_teacher = await Server.account.is_teacher()

  task live { await Server.follow_changes() }

  <div class="shell">
    <header>
      <Brand/>
      <nav>
        <NavLink to="/"><Icon name={icons.house}/>"Bees"</NavLink>
        if @is_teacher {
          <NavLink to="/people"><Icon name={icons.users}/>"People"</NavLink>
        }
      </nav>
      <AccountMenu name={@name}/>
    </header>
    <main class="flow">children()</main>
  </div>
}

pub view Brand() {
  <a class="brand" href="/"><span class="seal"><Icon name={icons.brush}/></span>"Character Bee"</a>
}

pub view NavLink(to: Href, children: view()) {
  <a href={to} aria-current={if "/{router.segments().join("/")}" == "{to}" { "page" }}>
    children()
  </a>
}

pub view AccountMenu(name: Str) {
  <div class="row">
    <menus.Menu class="ghost" aria-label="Your account">
      view label() {
        <Face name={name}/> <span class="wide-only">{name}</span>
      }
      <menus.MenuLink href="/">"All bees"</menus.MenuLink>
      <menus.MenuLink href="/account">"Account"</menus.MenuLink>
      <menus.MenuItem on.click={Server.sign_out("/")}>"Sign out"</menus.MenuItem>
    </menus.Menu>
  </div>
}

// An input and its label. If what's typed is refused, Stet puts the reason after the label, inside
// the div.
pub view Field(label: Str, ...input) {<div><label>{label} <input .../></label></div>}
