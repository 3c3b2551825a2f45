// What the screens share.
import avatar { Avatar }
import icons { Icon }
import router
import widgets/dialog
import widgets/menus
import widgets/toasts
import ../../share/packs { Unit }
import ../../src/account
import ./common/pack_views { PackPicture }
import ./sign_in { SignInAgain }

// Goes around every screen.
pub view Layout(children: view()) {
  <title>"Van Stock Book"</title>
  if Server.session_ended { <SignInAgain/> }

  // An invisible screen keeps its typing and its scroll position.
  <div class.signed-out={Server.session_ended}>children()</div>
  <dialog.ConfirmDialog/>
  <toasts.ToastList/>

  // The last title wins, and the screen's may be private.
  if Server.session_ended { <title>"Sign in again"</title> }
}

// Frames what's shown with no bar, such as the sign-in form.
pub view Lobby(children: view()) {
  <main class="flow narrow lobby">
    <div class="masthead">
      <p>
        for unit in Unit.all { <PackPicture unit={unit}/> }
      </p>
      <a href="/">"Van Stock Book"</a>
      <p class="muted">"Finish the loose goods before you break another carton."</p>
    </div>
    children()
  </main>
}

// Goes around the screens that need an account.
pub view Shell(children: view()) in Layout {
  live name = await Server.account.my_name()
  live is_storekeeper = await Server.account.is_storekeeper()

  task live { await Server.follow_changes() }

  <div class="shell">
    <header class="dark">
      <a class="brand" href="/"><Icon name={icons.truck}/>"Van Stock Book"</a>
      <nav>
        <a href="/" aria-current={current_if(["", "vans"])}>
          <Icon name={icons.truck}/>
          if @is_storekeeper { "Vans" } else { "My van" }
        </a>
        <a href="/past-days" aria-current={current_if(["past-days"])}>
          <Icon name={icons.calendar_days}/>"Past days"
        </a>
        if @is_storekeeper {
          <a href="/products" aria-current={current_if(["products"])}>
            <Icon name={icons.package}/>"Products"
          </a>
          <a href="/people" aria-current={current_if(["people"])}>
            <Icon name={icons.users}/>"People"
          </a>
        }
      </nav>
      <AccountMenu name={@name}/>
    </header>
    <main class="flow">children()</main>
  </div>
}

// Marks a link as current if the address begins with one of these segments.
fn current_if(sections: [Str]) -> Literal? {
  section = router.segments().first() else ""
  if sections.has(section) { "page" } else { none }
}

view AccountMenu(name: Str) {
  <menus.Menu class="ghost" aria-label="Your account">
    view label() {
      <Avatar name={name}/>
      <span class="wide-only">{name}</span>
    }
    <menus.MenuLink href="/account">"Change your password"</menus.MenuLink>
    // This waits for unfinished saves itself, and holds even if the tab is closed meanwhile.
    <menus.MenuItem on.click={Server.sign_out("/")}>"Sign out"</menus.MenuItem>
  </menus.Menu>
}

// An input and its label. If what's typed is refused, Stet puts the reason after the label, inside
// the div.
pub view Field(label: Str, ...input) {<div><label>{label} <input .../></label></div>}
