// What the screens share.
import avatar { Avatar }
import icons { Icon }
import router
import widgets/dialog
import widgets/toasts
import ../../src/account
import ../../src/untold
import ./patchwork { CropPatterns }
import ./sign_in { SignInAgain }

// Goes around every screen.
pub view Layout(children: view()) {
  <title>"Boundary Walks"</title>
  if Server.session_ended { <SignInAgain/> }

  // An invisible screen keeps its typing and its scroll position.
  <div class.signed-out={Server.session_ended}>children()</div>
  <CropPatterns/>
  <dialog.ConfirmDialog/>
  <toasts.ToastList/>

  // The last title wins, and the screen's may be private.
  if Server.session_ended { <title>"Sign in again"</title> }
}

// Goes around the forms that need no account.
pub view FormLayout(children: view()) in Layout { <main class="flow narrow">children()</main> }

// Goes around the screens that need an account, and keeps them up to date with what others do.
pub view Shell(children: view()) in Layout {
  live name = await Server.account.my_name()
  live is_officer = await Server.account.is_staff()

  task live { await Server.follow_changes() }

  <div class="shell">
    <header>
      <a class="brand" href="/"><Icon name={icons.land_plot}/>"Boundary Walks"</a>
      <nav>
        <a href="/" aria-current={current_on(["", "walks", "past"])}>
          <Icon name={icons.footprints}/>
          "Walks"
        </a>
        if @is_officer {
          <a href="/doors" aria-current={current_on(["doors"])}>
            <Icon name={icons.door_closed}/>
            "Doors"
            <ToTellCount/>
          </a>
        }
        <a href="/village" aria-current={current_on(["village"])}>
          <Icon name={icons.map}/>
          "Village"
        </a>
        if @is_officer {
          <a href="/villagers" aria-current={current_on(["villagers"])}>
            <Icon name={icons.users}/>
            "Villagers"
          </a>
        }
      </nav>
      <div class="row">
        <a class="row account-link" href="/account" aria-label="Your account">
          <Avatar name={@name}/>
          <span class="wide-only">{@name}</span>
        </a>
        <button class="ghost small" on.click={Server.sign_out("/")}>"Sign out"</button>
      </div>
    </header>
    <main class="flow">children()</main>
  </div>
}

view ToTellCount() {
  live count = Server.untold.count()

  if @count is some(count) and count > 0 {
    <span class="badge primary">"{count}"<span class="sr-only">" to tell"</span></span>
  }
}

// Marks a link as the current one while the path begins with one of these segments.
fn current_on(sections: [Str]) -> Literal? {
  if sections.has(router.segments().first() else "") { "page" } else { none }
}

// An input and its label. If what's typed is refused, Stet puts the reason after the label, inside
// the div.
pub view Field(label: Str, ...input) {<div><label>{label} <input .../></label></div>}
