// What the screens share.
import avatar { Avatar }
import icons { Icon }
import router
import widgets/dialog
import widgets/toasts
import ../../src/account
import ../../src/people
import ./sign_in { SignInAgain }

// Goes around every screen, including the sign-in form.
pub view Layout(children: view()) {
  <title>"Viewing Hours"</title>
  if Server.session_ended { <SignInAgain/> }

  // An invisible screen keeps its typing and its scroll position.
  <div class.signed-out={Server.session_ended}>children()</div>

  // The last title wins, and the screen's may be private.
  if Server.session_ended { <title>"Sign in again"</title> }
}

// Goes around the screens that need no account.
pub view Plain(children: view()) in Layout { <main class="flow narrow">children()</main> }

// Goes around the screens that need an account.
pub view Shell(children: view()) in Layout {
  live me = await Server.account.me()

  // Shows what other people have done meanwhile.
  task live { await Server.follow_changes() }

  <div class="shell">
    <header>
      <a class="brand" href="/"><Icon name={icons.sun_dim}/>"Viewing Hours"</a>
      <nav>
        <a href="/" aria-current={current("works")}><Icon name={icons.landmark}/>"Works"</a>
        <a href="/calendar" aria-current={current("calendar")}>
          <Icon name={icons.calendar_days}/>"Calendar"
        </a>
        if @me.may.has(:reserve) {
          <a href="/viewings" aria-current={current("viewings")}>
            <Icon name={icons.ticket}/>"My viewings"
          </a>
        }
        if @me.may.has(:see_holders) {
          <a href="/register" aria-current={current("register")}>
            <Icon name={icons.book_open}/>"Register"
          </a>
        }
        if @me.may.has(:conserve) {
          <a href="/people" aria-current={current("people")}>
            <Icon name={icons.users}/>"People"<WaitingCount/>
          </a>
        }
      </nav>
      <div class="row">
        <a class="me" href="/account" aria-label="Your account">
          <Avatar name={@me.name}/>
          <span class="wide-only">{@me.name}<small>{@me.role.label}</small></span>
        </a>
        <button class="ghost" on.click={Server.sign_out("/")}>"Sign out"</button>
      </div>
    </header>
    <main class="flow">
      children()
      if @me.may.is_empty() {
        <p class="alert">
          "Thank you for joining. Tell a conservator whether you're a custodian or a researcher, and the works will appear as soon as they've confirmed it."
        </p>
      }
    </main>
  </div>
  <dialog.ConfirmDialog/>
  <toasts.ToastList/>
}

view WaitingCount() {
  live everyone = Server.people.list()

  waiting = @everyone?.count(person => person.role is :newcomer and not person.is_disabled) else 0

  if waiting > 0 {
    <span class="badge warning" title="Waiting for a role">"{waiting}"</span>
  }
}

fn current(section: Str) -> Literal? {
  if (router.segments().first() else "works") == section { "page" } else { none }
}

// An input and its label. If what's typed is refused, Stet puts the reason after the label, inside
// the div.
pub view Field(label: Str, ...input) {<div><label>{label} <input .../></label></div>}
