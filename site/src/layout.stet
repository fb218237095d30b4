// What the screens share.
import avatar { Avatar }
import icons { Icon }
import router
import tab
import widgets/dialog
import widgets/toasts
import widgets/tooltips
import ../../src/account
import ./sign_in { SignInAgain }

// Goes around every screen.
pub view Layout(children: view()) {
  <title>"Accord"</title>
  if Server.session_ended { <SignInAgain/> }

  // An invisible screen keeps its typing and its scroll position.
  <div class.signed-out={Server.session_ended}>
    children()
    <dialog.ConfirmDialog/>
    <toasts.ToastList/>
    <tooltips.Tooltips/>
  </div>

  // The last title wins, and the screen's may be private.
  if Server.session_ended { <title>"Sign in again"</title> }
}

// Goes around the screens that a visitor can see.
pub view VisitorLayout(children: view()) in Layout { <Doorway>children()</Doorway> }

pub view Doorway(children: view()) {
  <main class="doorway stack">
    <Brand/>
    children()
  </main>
}

// Goes around the screens that need an account.
pub view Shell(children: view()) in Layout {
  live name = await Server.account.my_name()
  live is_first_screen = router.segments().is_empty()

  task live {
    run while not @is_first_screen

    await Server.follow_changes()
  }

  // Much of an office leaves the first screen open, and it costs the most. If it were followed too,
  // each save would have the server work out all of those at once.
  task refresh {
    run while @is_first_screen and tab.visible and not Server.session_ended

    loop {
      await sleep(2s)
      Server.refresh()
    }
  }

  <div class="shell">
    <header>
      <Brand/>
      <nav>
        <NavLink to="/" section=""><Icon name={icons.list_checks}/>"Polls"</NavLink>
        <NavLink to="/calendar" section="calendar">
          <Icon name={icons.calendar_days}/>"Calendar"
        </NavLink>
        <NavLink to="/archive" section="archive"><Icon name={icons.archive}/>"Archive"</NavLink>
      </nav>
      <div class="row">
        <a class="me" href="/account" aria-label="Your account">
          <Avatar name={@name}/>
          <span class="wide-only">{@name}</span>
        </a>
        <button class="ghost small" on.click={Server.sign_out("/")}>"Sign out"</button>
      </div>
    </header>
    <main class="flow">children()</main>
  </div>
}

view Brand() {
  <a class="brand" href="/"><Icon name={icons.calendar_check}/>"Accord"</a>
}

view NavLink(to: Href, section: Str, children: view()) {
  <a href={to} aria-current={if (router.segments().first() else "") == section { "page" }}>
    children()
  </a>
}

// An input and its label. If what's typed is refused, Stet puts the reason after the label, inside
// the div.
pub view Field(label: Str, ...input) {<div><label>{label} <input .../></label></div>}
