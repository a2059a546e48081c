// What the screens share.
import avatar { Avatar }
import icons { Icon }
import router
import widgets/dialog
import widgets/toasts
import widgets/tooltips
import ../../src/account
import ./dates
import ./sign_in { SignInAgain }

// Goes around every screen.
pub view Layout(children: view()) {
  <title>"Bad Data Downstream"</title>
  if Server.session_ended { <SignInAgain/> }

  // An invisible screen keeps its typing and its scroll position.
  <div class.signed-out={Server.session_ended}>children()</div>

  // The last title wins, and the screen's may be private.
  if Server.session_ended { <title>"Sign in again"</title> }
}

// Goes around the screens that someone sees before they've signed in.
pub view Doorway(children: view()) in Layout { <main class="flow narrow">children()</main> }

// Goes around the screens that need an account.
pub view Shell(children: view()) in Layout {
  live name = await Server.account.my_name()
  live is_engineer = await Server.account.is_engineer()

  task live { await Server.follow_changes() }

  task calendar {
    loop {
      await sleep(10m)
      dates.refresh_today()
    }
  }

  <div class="shell side">
    <header>
      <a class="brand" href="/"><Icon name={icons.waves}/>"Bad Data Downstream"</a>
      <nav>
        <NavLink to="/"><Icon name={icons.star}/>"My reports"</NavLink>
        <NavLink to="/diagram"><Icon name={icons.workflow}/>"Diagram"</NavLink>
        <NavLink to="/warnings"><Icon name={icons.triangle_alert}/>"Warnings"</NavLink>
        <NavLink to="/rebuilds"><Icon name={icons.hammer}/>"Rebuilds"</NavLink>
        <NavLink to="/tables"><Icon name={icons.database}/>"Tables"</NavLink>
        <NavLink to="/history"><Icon name={icons.history}/>"History"</NavLink>
      </nav>
      <div class="row whoami">
        <a href="/account" aria-label="Your account"><Avatar name={@name}/></a>
        <span class="wide-only">{@name}</span>
        if @is_engineer {
          <a class="button ghost icon" href="/people" aria-label="People" data-tip="People">
            <Icon name={icons.users}/>
          </a>
        }
        <button
          class="ghost icon"
          aria-label="Sign out"
          data-tip="Sign out"
          on.click={Server.sign_out("/")}
        >
          <Icon name={icons.log_out}/>
        </button>
      </div>
    </header>
    <main class="flow">children()</main>
  </div>
  <dialog.ConfirmDialog/>
  <toasts.ToastList/>
  <tooltips.Tooltips/>
}

view NavLink(to: Href, children: view()) {
  live is_current = "/{router.segments().first() else ""}" == "{to}"

  <a href={to} aria-current={if @is_current { "page" }}>
    children()
  </a>
}

// An input and its label. If what's typed is refused, Stet puts the reason after the label, inside
// the div.
pub view Field(label: Str, ...input) {<div><label>{label} <input .../></label></div>}
