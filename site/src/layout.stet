// The frames around the screens.
import avatar { Avatar }
import icons { Icon }
import router
import widgets/dialog
import widgets/toasts
import widgets/tooltips
import ../../src/account
import ./sign_in { SignInAgain }

// Goes around every screen.
pub view Layout(children: view()) {
  <title>"Yard Tariff"</title>
  if Server.session_ended { <SignInAgain/> }

  // An invisible screen keeps its typing and its scroll position.
  <div class.signed-out={Server.session_ended}>children()</div>

  // The last title wins, and the screen's may be private.
  if Server.session_ended { <title>"Sign in again"</title> }
}

// Goes around the screens that a visitor can see.
pub view VisitorLayout(children: view()) in Layout { <Entrance>children()</Entrance> }

pub view Entrance(children: view()) {
  <div class="entrance">
    <aside class="dark">
      <p class="brand"><Icon name={icons.container}/>"Yard Tariff"</p>
      <p class="motto">"Every day in the yard, priced to the cent."</p>
      <p>"The terminal's storage price book, with an itemized estimate for each container."</p>
    </aside>
    <main class="flow narrow">children()</main>
  </div>
}

// Goes around the screens that need an account.
pub view Shell(children: view()) in Layout {
  live me = await Server.account.me()

  task live { await Server.follow_changes() }

  <div class="shell side">
    <header class="dark">
      <a class="brand" href="/"><Icon name={icons.container}/>"Yard Tariff"</a>
      <nav>
        <a href="/" aria-current={current([""])}><Icon name={icons.gauge}/>"Overview"</a>
        <a href="/containers" aria-current={current(["containers"])}>
          <Icon name={icons.boxes}/>"Containers"
        </a>
        <a href="/statement" aria-current={current(["statement"])}>
          <Icon name={icons.receipt_text}/>"Statement"
        </a>
        <a href="/editions" aria-current={current(["editions", "drafts", "new-draft"])}>
          <Icon name={icons.book_open}/>"Price book"
        </a>
        if @me.is_staff {
          <a href="/imports" aria-current={current(["imports"])}>
            <Icon name={icons.file_up}/>"Gate log"
          </a>
          <a href="/lines" aria-current={current(["lines"])}><Icon name={icons.ship}/>"Lines"</a>
          <a href="/people" aria-current={current(["people"])}>
            <Icon name={icons.users}/>"People"
          </a>
        }
      </nav>
      <div class="row account">
        <Avatar name={@me.name}/>
        <a href="/account">{@me.name}</a>
        // This waits for unfinished saves itself, and holds even if the tab is closed meanwhile.
        <button
          class="ghost icon"
          aria-label="Sign out"
          title="Sign out"
          on.click={Server.sign_out("/")}
        >
          <Icon name={icons.log_out}/>
        </button>
      </div>
    </header>
    <main class="flow">children()</main>
  </div>
  <dialog.ConfirmDialog/>
  <toasts.ToastList/>
  <tooltips.Tooltips/>
}

// Marks a link as the current one while the address begins with one of `sections`.
fn current(sections: [Str]) -> Literal? {
  if sections.has(router.segments().first() else "") { "page" } else { none }
}

// An input and its label. If what's typed is refused, Stet puts the reason after the label, inside
// the div.
pub view Field(label: Str, hint: Str = "", ...input) {
  <div>
    <label>{label} <input .../></label>
    if not hint.is_empty() { <small class="muted">{hint}</small> }
  </div>
}
