// The frame around the screens.
import avatar { Avatar }
import icons { Icon }
import router
import widgets/dialog
import widgets/menus
import widgets/toasts
import widgets/tooltips
import ../../src/account { Me }
import ./request_list { WaitingCount }
import ./sign_in { SignInAgain }

// Goes around every screen.
view Layout(children: view()) {
  live me = await Server.account.me()

  // A tie that someone else declares changes the ratings on this screen.
  task live { await Server.follow_changes() }

  <title>"Who Got It Free"</title>
  if Server.session_ended { <SignInAgain/> }

  // An invisible screen keeps its typing and its scroll position.
  <div class="shell" class.signed-out={Server.session_ended}>
    <header>
      <a class="brand" href="/">
        <span class="logo"><Icon name={icons.gift}/></span>
        "Who Got It Free"
      </a>
      <nav>
        <NavLink to="/" icon={icons.trending_down} label="Rankings"/>
        <NavLink to="/makers" icon={icons.factory} label="Makers"/>
        <NavLink to="/ties" icon={icons.gift} label="Ties">
          if @me?.is_moderator == true { <WaitingCount/> }
        </NavLink>
        if @me is some(me) {
          <NavLink to="/members/{me.id}" icon={icons.user} label="My ties"/>
        }
        if @me?.is_moderator == true {
          <NavLink to="/catalog" icon={icons.package} label="Catalog"/>
        }
      </nav>
      <div class="row">
        if @me is some(me) {
          <AccountMenu me={me}/>
        } else {
          if path() != "/sign-in" { <a class="button" href="/sign-in">"Sign in"</a> }
        }
      </div>
    </header>
    children()
    <dialog.ConfirmDialog/>
    <toasts.ToastList/>
    <tooltips.Tooltips/>
  </div>

  // The last title wins, and the screen's may be private.
  if Server.session_ended { <title>"Sign in again"</title> }
}

fn path() -> Text { "/" + router.segments().join("/") }

view NavLink(to: Href, icon: icons.Drawing, label: Str, children: view()) {
  <a href={to} aria-current={if path() == "{to}" { "page" }}>
    <Icon name={icon}/>{label}
    children()
  </a>
}

view AccountMenu(me: Me) {
  <menus.Menu class="ghost account" aria-label={me.name}>
    view label() {
      <Avatar name={me.name}/>
      <span class="wide-only">{me.name}</span>
    }
    <menus.MenuLink href="/account">"Your account"</menus.MenuLink>
    if me.is_moderator { <menus.MenuLink href="/people">"People"</menus.MenuLink> }
    <menus.MenuItem on.click={Server.sign_out("/")}>"Sign out"</menus.MenuItem>
  </menus.Menu>
}

pub view PageLayout(children: view()) in Layout { <main class="flow">children()</main> }

pub view FormLayout(children: view()) in Layout { <main class="flow narrow">children()</main> }

// An input and its label. If what's typed is refused, Stet puts the reason after the label, inside
// the div.
pub view Field(label: Str, ...input) {<div><label>{label} <input .../></label></div>}

pub view IconButton(label: Str, icon: icons.Drawing, ...button) {
  <button class="ghost icon small" aria-label={label} data-tip={label} ...>
    <Icon name={icon}/>
  </button>
}
