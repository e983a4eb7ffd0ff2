// What the screens share.
import avatar { Avatar }
import icons { Icon }
import router
import widgets/dialog
import widgets/toasts
import widgets/tooltips
import ../../src/account
import ./sign_in { SignInAgain }

// Goes around every screen.
pub view Layout(children: view()) {
  <title>"Whose Turn Is It"</title>
  if Server.session_ended { <SignInAgain/> }

  // An invisible screen keeps its typing and its scroll position.
  <div class.signed-out={Server.session_ended}>children()</div>

  // The last title wins, and the screen's may be private.
  if Server.session_ended { <title>"Sign in again"</title> }
}

// Goes around the screens that need an account.
pub view Shell(children: view()) in Layout {
  live name = await Server.account.my_name()
  live side = await Server.account.my_side()
  live section = router.segments().first() else "projects"

  task live { await Server.follow_changes() }

  <div class="shell">
    <header>
      <Brand/>
      if @side == :studio {
        <nav>
          <a href="/" aria-current={if @section == "projects" { "page" }}>
            <Icon name={icons.layout_list}/>"Projects"
          </a>
          <a href="/people" aria-current={if @section == "people" { "page" }}>
            <Icon name={icons.users}/>"People"
          </a>
          <a href="/days-off" aria-current={if @section == "days-off" { "page" }}>
            <Icon name={icons.calendar_off}/>"Days off"
          </a>
        </nav>
      }
      <div class="row end">
        <a class="button ghost" href="/account" aria-label="Your account">
          <Avatar name={@name}/>
          <span class="wide-only my-name">{@name}</span>
        </a>
        <button class="ghost" on.click={Server.sign_out("/")}>"Sign out"</button>
      </div>
    </header>
    <main class="flow">children()</main>
  </div>
  <dialog.ConfirmDialog/>
  <toasts.ToastList/>
  <tooltips.Tooltips/>
}

// Goes around the screens that a visitor may see.
pub view Lobby(children: view()) in Layout { <Doorway>children()</Doorway> }

// The sign-in form needs this too, and can't be in Lobby, since it takes another screen's place.
pub view Doorway(children: view()) {
  <main class="lobby stack">
    <Brand/>
    children()
  </main>
}

view Brand() {
  <a class="brand" href="/"><span class="logo" aria-hidden="true"></span>"Whose Turn Is It"</a>
}

// An input and its label. If what's typed is refused, Stet puts the reason after the label, inside
// the div.
pub view Field(label: Str, ...input) {<div><label>{label} <input .../></label></div>}
