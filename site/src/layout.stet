// What the screens share.
import icons { Icon }
import router
import widgets/dialog
import widgets/toasts
import widgets/tooltips
import ../../src/account
import ./sign_in { SignInAgain }

// Goes around every screen.
pub view Layout(children: view()) {
  <title>"Waiting on Capitals"</title>
  if Server.session_ended { <SignInAgain/> }

  // An invisible screen keeps its typing and its scroll position.
  <div class.signed-out={Server.session_ended}>children()</div>
  <dialog.ConfirmDialog/>
  <toasts.ToastList/>
  <tooltips.Tooltips/>

  // The last title wins, and the screen's may be private.
  if Server.session_ended { <title>"Sign in again"</title> }
}

// Goes around the screens that need no account.
pub view Lobby(children: view()) in Layout { <main class="flow narrow">children()</main> }

// Goes around the screens that need an account.
pub view Shell(children: view()) in Layout {
  live me = await Server.account.me()

  task live { await Server.follow_changes() }

  // The day changes with nothing being saved. In every time zone, it does so on a quarter hour.
  task follow_days {
    loop {
      await sleep(15m - Duration.from_ms(Clock.now().ms() % 15m.ms()) + 5s)
      Server.refresh()
    }
  }

  <div class="shell">
    <header>
      <a class="brand" href="/"><Icon name={icons.landmark}/>"Waiting on Capitals"</a>
      <nav>
        if @me.role is :chair {
          <NavLink to="/board" section="board" label="Board" icon={icons.calendar_range}/>
          <NavLink to="/survey" section="survey" label="Answers" icon={icons.list_checks}/>
          <NavLink to="/agenda" section="agenda" label="Agenda" icon={icons.scroll_text}/>
          <NavLink to="/setup/articles" section="setup" label="Setup" icon={icons.settings}/>
        } else if @me.delegation is not none {
          <NavLink to="/answers" section="answers" label="Our answers" icon={icons.list_checks}/>
          <NavLink to="/agenda" section="agenda" label="Agenda" icon={icons.scroll_text}/>
        }
      </nav>
      <div class="row">
        <a class="account" href="/account">{@me.name}</a>
        if @me.delegation is some(delegation) {
          <span class="badge primary wide-only">{delegation}</span>
        }
        <button class="ghost small" on.click={Server.sign_out("/")}>"Sign out"</button>
      </div>
    </header>
    <main class="flow">children()</main>
  </div>
}

view NavLink(to: Href, section: Str, label: Str, icon: icons.Drawing) {
  <a href={to} aria-current={if router.segments().first() == section { "page" }}>
    <Icon name={icon}/>
    {label}
  </a>
}

// Goes around the screens where the chair sets the conference up.
pub view Setup(children: view()) in Shell {
  <nav class="subnav" aria-label="Setup">
    for label in ["Articles", "Delegations", "People", "Conference"] {
      page = label.lower_ascii()
      <a href="/setup/{page}" aria-current={if router.segments().last() == page { "page" }}>
        {label}
      </a>
    }
  </nav>
  children()
}

// An input and its label. If what's typed is refused, Stet puts the reason after the label, inside
// the div.
pub view Field(label: Str, ...input) {<div><label>{label} <input .../></label></div>}

// A screen's heading, with its buttons beside it.
pub view Masthead(title: Str, lead: Str, children: view()) {
  <title>{title}</title>
  <header>
    <hgroup>
      <h1>{title}</h1>
      <p>{lead}</p>
    </hgroup>
    children()
  </header>
}

// The buttons at the end of a dialog's form.
pub view FormButtons(accept: Str, on.cancel) {
  <footer>
    <button class="primary">{accept}</button>
    <button type="button" on.click={on.cancel()}>"Cancel"</button>
  </footer>
}

pub view IconButton(label: Str, icon: icons.Drawing, ...button) {
  <button type="button" class="ghost icon small" aria-label={label} data-tip={label} ...>
    <Icon name={icon}/>
  </button>
}
