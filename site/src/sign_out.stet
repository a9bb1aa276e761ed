// Signing out, which asks first if it would erase a form that hasn't been saved.
import drafts
import icons { Icon }
import widgets/dialog
import ../../src/papers { ListedPaper }

pub view SignOutButton() {
  var is_asking = false

  <button
    class="ghost icon"
    aria-label="Sign out"
    on.click={if drafts.all.is_empty() { sign_out() } else { @is_asking = true }}
  >
    <Icon name={icons.log_out}/>
  </button>
  if @is_asking { <UnsavedWorkDialog on.close={@is_asking = false}/> }
}

// A lab's computers may be shared, so a review that's half written doesn't outlast a sign-out. The
// page's `erase_unsent_at_sign_out` would also erase it when a session merely expires.
fn sign_out() {
  for draft in copy drafts.all { drafts.discard(draft) }
  Server.sign_out("/")
}

view UnsavedWorkDialog(on.close) {
  // This isn't awaited, so that the question is asked in an outage too, without the titles.
  live papers = Server.papers.list()

  <dialog.AlertDialog aria-label="Sign out and lose unsaved work?" on.close={on.close()}>
    <h2>"Sign out and lose unsaved work?"</h2>
    <p>"Signing out erases it from this computer. This would be lost:"</p>
    <ul class="prose">
      for draft in drafts.all key draft.id { <li>{loss_at(draft.path, @papers else [])}</li> }
      if drafts.all.is_empty() {
        <li>"Nothing, since it has just been saved or discarded"</li>
      }
    </ul>
    <footer>
      <button autofocus on.click={on.close()}>"Stay signed in"</button>
      <button class="danger" on.click={sign_out()}>"Erase and sign out"</button>
    </footer>
  </dialog.AlertDialog>
}

// Says what's unsaved in the form at this address.
fn loss_at(path: Str, papers: [ListedPaper]) -> Text {
  if path.starts_with("/papers/new") { return "An unsaved new paper" }
  ["", "papers", id, screen, ..] = path.split('/').list() else return "An unsaved form"
  title = papers.first_where(paper => paper.id == id).map(paper => "“{paper.title}”") else "a paper"
  match screen {
    "review" => "An unsaved review of {title}"
    "report" => "An unsaved referees' report on {title}"
    else => "Unsaved changes to {title}"
  }
}
