// The frames that go around the screens.
import avatar { Avatar }
import drafts
import icons { Icon }
import router
import widgets/dialog
import widgets/toasts
import ../../src/account
import ./sign_in { SignInAgain }

// Goes around every screen.
pub view Layout(children: view()) {
  <title>"Kitchen Audit Draw"</title>
  if Server.session_ended { <SignInAgain/> }

  // An invisible screen keeps its typing and its scroll position.
  <div class.signed-out={Server.session_ended}>children()</div>
  <dialog.ConfirmDialog/>
  <toasts.ToastList/>

  // The last title wins, and the screen's may be private.
  if Server.session_ended { <title>"Sign in again"</title> }
}

// Goes around the screens for someone who isn't signed in.
pub view Porch(children: view()) in Layout { <main class="flow narrow">children()</main> }

// Goes around the screens for members.
pub view Shell(children: view()) in Layout {
  live me = await Server.account.me()

  task live { await Server.follow_changes() }

  <div class="shell side">
    <header>
      <a class="brand" href="/"><Icon name={icons.chef_hat}/>"Audit Draw"</a>
      <nav>
        <a href="/" aria-current={current_if("")}><Icon name={icons.house}/>"Home"</a>
        <a href="/odds" aria-current={current_if("odds")}><Icon name={icons.tickets}/>"Odds"</a>
        <a href="/findings" aria-current={current_if("findings")}>
          <Icon name={icons.clipboard_check}/>
          "Findings"
        </a>
        <a href="/conflicts" aria-current={current_if("conflicts")}>
          <Icon name={icons.unlink}/>
          "Conflicts"
        </a>
        <a href="/rounds" aria-current={current_if("rounds")}><Icon name={icons.mails}/>"Rounds"</a>
        <a href="/members" aria-current={current_if("members")}>
          <Icon name={icons.users}/>"Members"
        </a>
      </nav>
      <div class="row account">
        <a href="/account" aria-label="Your account">
          <Avatar name={@me.name}/>
          <span class="wide-only">{@me.name}</span>
        </a>
        // This waits for unfinished saves itself, and holds even if the tab is closed meanwhile.
        <button class="ghost small" on.click={Server.sign_out("/")}>"Sign out"</button>
      </div>
    </header>
    <main class="flow">
      children()
      <drafts.UnsavedDrafts/>
    </main>
  </div>
}

fn current_if(section: Str) -> Literal? {
  if (router.segments().first() else "") == section { "page" } else { none }
}

// An input and its label. If what's typed is refused, Stet puts the reason after the label, inside
// the div.
pub view Field(label: Str, ...input) {<div><label>{label} <input .../></label></div>}

// Goes before the button of a form that can't be undone, so that only that button sends it. Enter
// in a field presses a form's first submit button, even one that's hidden.
pub view IgnoreEnter() { <button hidden on.click.prevent={}>"Do nothing"</button> }
