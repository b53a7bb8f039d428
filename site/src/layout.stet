// What the screens share.
import icons { Icon }
import router
import widgets/dialog
import widgets/toasts
import ../../src/account
import ./sign_in { SignInAgain }

// Goes around every screen.
pub view Layout(children: view()) {
  <title>"Evenhand"</title>
  if Server.session_ended { <SignInAgain/> }

  // An invisible screen keeps its typing and its scroll position.
  <div class.signed-out={Server.session_ended}>children()</div>
  <dialog.ConfirmDialog/>
  <toasts.ToastList/>

  // The last title wins, and the screen's may be private.
  if Server.session_ended { <title>"Sign in again"</title> }
}

// Goes around the forms that a visitor uses.
pub view Lobby(children: view()) in Layout { <main class="flow narrow">children()</main> }

// Goes around the screens that need an account.
pub view Shell(children: view()) in Layout {
  live me = await Server.account.profile()

  task live { await Server.follow_changes() }

  <div class="shell">
    <header class.planner-bar={@me.role is not :buyer}>
      <a class="brand" href="/"><Icon name={icons.scale}/>"Evenhand"</a>
      <nav>
        if @me.role is :buyer {
          <NavLink to="/" label="This week"><Icon name={icons.clipboard_list}/></NavLink>
          <NavLink to="/history" label="History"><Icon name={icons.history}/></NavLink>
        } else {
          <NavLink to="/plan" label="This week"><Icon name={icons.clipboard_list}/></NavLink>
          <NavLink to="/weeks" label="History"><Icon name={icons.history}/></NavLink>
          <NavLink to="/products" label="Products"><Icon name={icons.boxes}/></NavLink>
          <NavLink to="/distributors" label="Distributors"><Icon name={icons.truck}/></NavLink>
          <NavLink to="/people" label="People"><Icon name={icons.users}/></NavLink>
        }
        <NavLink to="/rule" label="How it works"><Icon name={icons.lightbulb}/></NavLink>
      </nav>
      <div class="row account">
        <a href="/account">{@me.name}</a>
        // This waits for unfinished saves itself, and holds even if the tab is closed meanwhile.
        <button class="ghost small" on.click={Server.sign_out("/")}>"Sign out"</button>
      </div>
    </header>
    <main class="flow">children()</main>
  </div>
}

view NavLink(to: Href, label: Str, children: view()) {
  live is_current = "/{router.segments().first() else ""}" == "{to}"

  <a href={to} aria-current={if @is_current { "page" }}>
    children() {label}
  </a>
}

// An input and its label. If what's typed is refused, Stet puts the reason after the label, inside
// the div.
pub view Field(label: Str, is_wide: Bool = false, ...input) {
  <div class.wide-field={is_wide}><label>{label} <input .../></label></div>
}
