// What the screens share.
import avatar { Avatar }
import icons { Icon }
import router
import widgets/dialog
import widgets/toasts
import widgets/tooltips
import ../../share/wording
import ../../src/account
import ../../src/people
import ./sign_in { SignInAgain }

// Goes around every screen.
pub view Layout(children: view()) {
  <title>"Olive Mill Draw"</title>
  if Server.session_ended { <SignInAgain/> }

  // An invisible screen keeps its typing and its scroll position.
  <div class.signed-out={Server.session_ended}>children()</div>
  <dialog.ConfirmDialog/>
  <toasts.ToastList/>
  <tooltips.Tooltips/>

  // The last title wins, and the screen's may be private.
  if Server.session_ended { <title>"Sign in again"</title> }
}

// Goes around a form that needs no account.
pub view NarrowLayout(children: view()) in Layout { <main class="flow narrow">children()</main> }

// Goes around the screens that need an account.
pub view Shell(children: view()) in Layout {
  live me = await Server.account.me()

  task live { await Server.follow_changes() }

  <div class="shell">
    <header>
      <a class="brand" href="/"><img src="/olive.svg" alt=""/>"Olive Mill Draw"</a>
      <nav>
        <a href="/" aria-current={current_if("")}><Icon name={icons.amphora}/>"This week"</a>
        <a href="/draws" aria-current={current_if("draws")}><Icon name={icons.history}/>"Draws"</a>
        if @me.role is :manager {
          <a href="/mill" aria-current={current_if("mill")}>
            <Icon name={icons.calendar_cog}/>
            "Run the mill"
          </a>
          <a href="/people" aria-current={current_if("people")}>
            <Icon name={icons.users}/>
            <span>"People"</span>
            <NewcomerCount/>
          </a>
        }
      </nav>
      <a class="row account-link" href="/account" aria-label="Your account">
        <Avatar name={@me.name}/>
        <span class="wide-only">{wording.name(@me.name)}</span>
      </a>
    </header>
    <main class="flow">children()</main>
  </div>
}

fn current_if(section: Str) -> Literal? {
  if (router.segments().first() else "") == section { "page" } else { none }
}

view NewcomerCount() {
  live count = Server.people.newcomer_count()

  if @count is some(count) and count > 0 {
    <span class="badge warning" data-tip="Waiting to be let in">{count}</span>
  }
}

// An input and its label. If what's typed is refused, Stet puts the reason after the label, inside
// the div.
pub view Field(label: Str, ...input) {<div><label>{label} <input .../></label></div>}
