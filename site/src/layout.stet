// The frame that the screens share.
import avatar { Avatar }
import icons { Icon }
import router
import widgets/dialog
import widgets/toasts
import ../../src/account
import ./sign_in { SignInAgain }

// Goes around every screen, including the sign-in form.
pub view Layout(children: view()) {
  <title>"Declarations Still Owed"</title>
  if Server.session_ended { <SignInAgain/> }

  // An invisible screen keeps its typing and its scroll position.
  <div class.signed-out={Server.session_ended}>children()</div>

  // The last title wins, and the screen's may be private.
  if Server.session_ended { <title>"Sign in again"</title> }
}

// Goes around the screens that a visitor can open.
pub view Lobby(children: view()) in Layout {
  <main class="flow narrow"><Brand/>children()</main>
}

// Goes around the screens that need an account.
pub view Shell(children: view()) in Layout {
  live me = await Server.account.me()

  task live { await Server.follow_changes() }

  <div class="shell">
    <header>
      <Brand/>
      <nav>
        <NavLink to="/" section="assemblies"><Icon name={icons.boxes}/>"Assemblies"</NavLink>
        if @me.role is :analyst {
          <NavLink to="/owed" section="owed"><Icon name={icons.hourglass}/>"Still owed"</NavLink>
          <NavLink to="/statements" section="statements">
            <Icon name={icons.file_check}/>"Statements"
          </NavLink>
          <NavLink to="/letters" section="letters"><Icon name={icons.files}/>"Letters"</NavLink>
          <NavLink to="/regions" section="regions"><Icon name={icons.globe}/>"Regions"</NavLink>
        }
        if @me.role is :admin {
          <NavLink to="/teams" section="teams"><Icon name={icons.network}/>"Teams"</NavLink>
          <NavLink to="/people" section="people"><Icon name={icons.users}/>"People"</NavLink>
        }
      </nav>
      <div class="row">
        <a class="me" href="/account" aria-label="Your account">
          <Avatar name={@me.name}/>
          <span class="wide-only">{@me.name}</span>
        </a>
        <button
          class="ghost icon"
          aria-label="Sign out"
          title="Sign out"
          on.click={Server.sign_out("/")}
        >
          <Icon name={icons.log_out}/>
        </button>
      </div>
    </header>
    <main class="flow">children()</main>
  </div>
  <dialog.ConfirmDialog/>
  <toasts.ToastList/>
}

pub view Brand() {
  <a class="brand" href="/"><Icon name={icons.stamp}/>"Declarations Still Owed"</a>
}

view NavLink(to: Href, section: Str, children: view()) {
  <a
    href={to}
    aria-current={if (router.segments().first() else "assemblies") == section { "page" }}
  >
    children()
  </a>
}

// An input and its label. If what's typed is refused, Stet puts the reason after the label, inside
// the div.
pub view Field(label: Str, ...input) {<div><label>{label} <input .../></label></div>}
