// The frame around the screens.
import avatar { Avatar }
import drafts
import icons { Icon }
import router
import widgets/toasts
import ../../src/account
import ./sign_in { SignInAgain }

// Goes around every screen, including the sign-in form.
pub view Layout(children: view()) {
  <title>"Rerun Register"</title>
  if Server.session_ended { <SignInAgain/> }

  // An invisible screen keeps its typing and its scroll position.
  <div class.signed-out={Server.session_ended}>children()</div>

  // The last title wins, and the screen's may be private.
  if Server.session_ended { <title>"Sign in again"</title> }
}

// Goes around the screens that a visitor can open.
pub view Porch(children: view()) in Layout { <main class="flow narrow">children()</main> }

// Goes around the screens that need an account.
pub view Shell(children: view()) in Layout {
  live me = await Server.account.me()

  task live { await Server.follow_changes() }

  <div class="shell side">
    <header class="dark">
      <a class="brand" href="/"><Icon name={icons.telescope}/>"Rerun Register"</a>
      <nav>
        <NavLink href="/" section=""><Icon name={icons.list_restart}/>"My reruns"</NavLink>
        <NavLink href="/results" section="results"><Icon name={icons.sparkles}/>"Results"</NavLink>
        <NavLink href="/defects" section="defects"><Icon name={icons.bug}/>"Defects"</NavLink>
        <NavLink href="/steps" section="steps"><Icon name={icons.workflow}/>"Steps"</NavLink>
        if @me.is_maintainer {
          <NavLink href="/people" section="people"><Icon name={icons.users}/>"People"</NavLink>
        }
      </nav>
      <div class="row me">
        <a href="/account" aria-label="Your account">
          <Avatar name={@me.name}/>
          <span class="wide-only">{@me.name}</span>
        </a>
        <button
          class="ghost icon"
          aria-label="Sign out"
          title="Sign out"
          on.click={Server.sign_out("/")}
        >
          <Icon name={icons.log_out}/>
        </button>
      </div>
    </header>
    <main class="flow">children() <drafts.UnsavedDrafts/></main>
  </div>
  <toasts.ToastList/>
}

// `section` is the first segment of the addresses that the link stands for.
view NavLink(section: Str, children: view(), ...a) {
  live is_current = (router.segments().first() else "") == section

  <a aria-current={if @is_current { "page" }} ...>
    children()
  </a>
}

// An input and its label. If what's typed is refused, Stet puts the reason after the label, inside
// the div.
pub view Field(label: Str, ...input) {<div><label>{label} <input .../></label></div>}
