// What the screens share.
import avatar { Avatar }
import icons { Icon }
import router
import widgets/dialog
import widgets/toasts
import ../../src/account { Me }
import ./sent_files { UploadWarnings }
import ./sign_in { SignInAgain }

// Goes around every screen.
view Layout(children: view()) {
  <title>"One Price for Quota"</title>
  if Server.session_ended { <SignInAgain/> }

  // An invisible screen keeps its typing and its scroll position.
  <div class.signed-out={Server.session_ended}>children()</div>
  <dialog.ConfirmDialog/>
  <toasts.ToastList/>
  if not Server.session_ended { <UploadWarnings/> }

  // The last title wins, and the screen's may be private.
  if Server.session_ended { <title>"Sign in again"</title> }
}

// Goes around the screens that have to work before the server has said who is there.
pub view Doorway(children: view()) in Layout {
  <div class="shell">
    <header><Brand/></header>
    <main class="flow narrow">children()</main>
  </div>
}

// Goes around the exchange's screens, and keeps them up to date.
pub view Shell(children: view()) in Layout {
  live me = await Server.account.me()

  task live { await Server.follow_changes() }

  <div class="shell">
    <header>
      <Brand/>
      <nav>
        <NavLink href="/" icon={icons.scale}>"Market"</NavLink>
        <NavLink href="/results" icon={icons.chart_line}>"Results"</NavLink>
        if @me?.is_officer == true {
          <NavLink href="/fleet" icon={icons.ship}>"Fleet"</NavLink>
          <NavLink href="/species" icon={icons.fish}>"Species"</NavLink>
          <NavLink href="/people" icon={icons.users}>"People"</NavLink>
        } else if @me is not none {
          <NavLink href="/quota" icon={icons.ship}>"My quota"</NavLink>
        }
      </nav>
      <AccountLinks me={@me}/>
    </header>
    <main class="flow">children()</main>
  </div>
}

view Brand() {
  <a class="brand" href="/"><Icon name={icons.anchor}/>"One Price for Quota"</a>
}

view NavLink(href: Href, icon: icons.Drawing, children: view()) {
  live is_current = "/{router.segments().first() else ""}" == "{href}"

  <a href={href} aria-current={if @is_current { "page" }}>
    <Icon name={icon}/>children()
  </a>
}

view AccountLinks(me: Me?) {
  <div class="row account-links">
    if me is some(person) {
      <a href="/account" aria-label="Your account">
        <Avatar name={person.name}/>
        <span class="wide-only">{person.name}</span>
      </a>
      <button class="ghost small" on.click={Server.sign_out("/")}>"Sign out"</button>
    } else if not router.segments().is_empty() {
      <a class="button small" href="/">"Sign in or join"</a>
    }
  </div>
}

// An input and its label. If what's typed is refused, Stet puts the reason after the label, inside
// the div.
pub view Field(label: Str, ...input) {<div><label>{label} <input .../></label></div>}

// A dialog with a heading, for a form.
pub view FormDialog(title: Str, on.close, children: view()) {
  <dialog.Dialog class="form-dialog" aria-label={title} on.close={on.close()}>
    <h2>{title}</h2>
    children()
  </dialog.Dialog>
}

// The last row of a form that's in a dialog.
pub view FormButtons(submit: Str, on.cancel) {
  <footer>
    <button class="primary">{submit}</button>
    <button type="button" class="ghost" on.click={on.cancel()}>"Cancel"</button>
  </footer>
}
