// What an author or a leader decides about a paper.
import calls
import icons { Icon }
import locale
import router
import widgets/dialog
import widgets/menus { Menu, MenuItem, MenuLink }
import ../../src/papers { ShownPaper }
import ../../src/requests { Lineup }
import ./layout { Field }
import ./wording { ticks_unanswered }
import ../../src/rounds

pub view SubmitButton(paper: ShownPaper, lineup: Lineup, unanswered: Int) {
  live decision = calls.deciding_on(paper.heading)
  live awaited = lineup.open.filter(it => not it.is_declined).map(it => it.reviewer.name)

  <button
    class.primary={paper.heading.review_count > 0}
    on.click={
      warning = if @awaited.is_empty() {
        ""
      } else {
        "You're still waiting for {locale.list(@awaited)}. "
      }
      reminder = if unanswered == 0 { "" } else { "{ticks_unanswered(unanswered)}. " }
      detail = "{warning}{reminder}This locks its practice reviews and their answers for good, and shows them to the whole group."
      if await dialog.confirm(
        "Has this paper gone to the journal?",
        detail: detail,
        accept: "Submit and lock",
        decline: "Not yet",
      ) {
        await Server.papers.submit(@decision.seen)
      }
    }
  >
    <Icon name={icons.send}/>"Mark as submitted"
  </button>
}

pub view PaperMenu(paper: ShownPaper) {
  live decision = calls.deciding_on(paper.heading)
  var is_trying_again = false

  action delete() {
    skip if running

    detail = "Its practice reviews, and any answers to them, are deleted with it."
    if await dialog.confirm(
      "Delete this draft?",
      detail: detail,
      accept: "Delete",
      is_destructive: true,
    ) {
      await Server.papers.delete(@decision.seen)
      router.replace("/")
    }
  }

  <Menu class="icon" aria-label="Change this paper">
    view label() { <Icon name={icons.ellipsis}/> }
    <MenuLink href="/papers/{paper.id}/edit">"Edit the details"</MenuLink>
    if paper.allowed.has(:try_again) and paper.next is none {
      <MenuItem on.click={@is_trying_again = true}>"Try another journal"</MenuItem>
    }
    if paper.allowed.has(:delete) {
      <MenuItem on.click={delete()}>"Delete the draft"</MenuItem>
    }
  </Menu>

  // This stays open if someone else starts the next round first, so that the refusal is seen.
  if @is_trying_again {
    <NextJournalDialog id={paper.id} on.close={@is_trying_again = false}/>
  }
}

view NextJournalDialog(id: Text, on.close) {
  <dialog.Dialog aria-label="Try another journal" on.close={on.close()}>
    <form
      on.submit={
        next_id = await Server.rounds.start_next(id, form)
        router.push("/papers/{next_id}")
      }
    >
      <h2>"Try another journal"</h2>
      <Field label="Next journal (optional)" name="journal" autocomplete="off"/>
      <p class="muted">
        "This opens a new draft with the same title, abstract, link and authors, for a fresh round of reviews. This round's reviews and report stay here."
      </p>
      <footer>
        <button type="button" on.click={on.close()}>"Cancel"</button>
        <button class="primary">"Start the draft"</button>
      </footer>
    </form>
  </dialog.Dialog>
}
