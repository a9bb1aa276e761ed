// What the screens share.
import avatar { Avatar }
import drafts
import icons { Icon }
import router
import widgets/dialog
import widgets/toasts
import widgets/tooltips
import ../../src/account
import ./sign_in { SignInAgain }
import ./sign_out { SignOutButton }

// Goes around every screen.
pub view Layout(children: view()) {
  <title>"Our Own Toughest Referees"</title>
  if Server.session_ended { <SignInAgain/> }

  // An invisible screen keeps its typing and its scroll position.
  <div class.signed-out={Server.session_ended}>children()</div>
  <dialog.ConfirmDialog/>
  <toasts.ToastList/>
  <tooltips.Tooltips/>

  // The last title wins, and the screen's may be private.
  if Server.session_ended { <title>"Sign in again"</title> }
}

// Goes around the screens that a visitor can use.
pub view NarrowLayout(children: view()) in Layout { <main class="flow narrow">children()</main> }

// Goes around the screens that need an account.
pub view Shell(children: view()) in Layout {
  live me = await Server.account.me()

  task live { await Server.follow_changes() }

  <div class="shell">
    <header>
      <a class="brand" aria-label="Toughest Referees" href="/">
        <Icon name={icons.sun}/><span>"Toughest Referees"</span>
      </a>
      <nav>
        <NavLink href="/" sections={["", "papers"]}><Icon name={icons.files}/>"Papers"</NavLink>
        <NavLink href="/foresight" sections={["foresight"]}>
          <Icon name={icons.telescope}/>"Foresight"
        </NavLink>
        <NavLink href="/blind-spots" sections={["blind-spots"]}>
          <Icon name={icons.eye_off}/>"Blind spots"
        </NavLink>
        if @me.is_leader {
          <NavLink href="/next-pair" sections={["next-pair"]}>
            <Icon name={icons.grid_2x2}/>"Next pair"
          </NavLink>
          <NavLink href="/people" sections={["people"]}><Icon name={icons.users}/>"People"</NavLink>
        }
      </nav>
      <div class="row">
        <a class="person" href="/account" aria-label="Your account">
          <Avatar name={@me.name}/>
          <span class="own-name">{@me.name}</span>
        </a>
        <SignOutButton/>
      </div>
    </header>
    <main class="flow">children()<drafts.UnsavedDrafts/></main>
  </div>
}

// A link that's marked as current while the address begins with one of its `sections`.
view NavLink(sections: List<Text>, children: view(), ...a) {
  live section = Text(router.segments().first() else "")

  <a aria-current={if sections.has(@section) { "page" }} ...>
    children()
  </a>
}

// An input and its label. If what's typed is refused, Stet puts the reason after the label, inside
// the div.
pub view Field(label: Str, ...input) {<div><label>{label} <input .../></label></div>}

pub view PersonName(name: Str) {
  <span class="person">
    <Avatar name={name} aria-hidden="true"/><span class="name">{name}</span>
  </span>
}
