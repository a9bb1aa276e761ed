// Where a colleague writes or changes their practice review.
import calls
import drafts
import editing { Draft }
import router
import widgets/dialog
import widgets/toasts
import ../../share/assessment { Checklist }
import ../../share/weaknesses { Weakness }
import ../../src/blind_spots
import ../../src/papers
import ../../src/reviews { OwnReview }
import ./answer_form { AnswerLine }
import ./checklist { ChecklistFields, TickCount }
import ./layout { Shell }
import ./manuscript_link { ManuscriptLink }
import ./ticks { answer_to }

view ReviewScreen(id: Text) at "/papers/{id}/review" in Shell {
  live paper = await Server.papers.one(id)
  live mine = await Server.reviews.mine(id)
  live often_missed = await Server.blind_spots.worst()
  var draft = Draft.of(@mine.checklist)

  <title>"Your practice review"</title>
  <header>
    <hgroup>
      <h1>"What will the referees object to?"</h1>
      <p>"Your practice review of " <a href="/papers/{id}">{@paper.details.title}</a></p>
    </hgroup>
    <ManuscriptLink paper={@paper}/>
  </header>

  // The form stays, so that someone who is cut off by the submission can still copy their notes.
  if @mine.refusal is some(reason) { <p class="alert warning">{reason}</p> }
  <form
    class="checklist full-width"
    edits={edit @draft}
    key={id}
    on.submit={
      await Server.reviews.save(id, form)
      toasts.show("Your review has been saved.", kind: :success)
      router.push("/papers/{id}")
    }
  >
    <drafts.Autosave name="review"/>
    <ChecklistFields
      draft={edit @draft}
      often_missed={@often_missed}
      note_prompt="Where, and what would fix it? (optional)"
      remarks_label="Anything else for the authors"
    >
      view below(weakness) {
        <AnswerAtTick mine={@mine} draft={@draft} weakness={weakness}/>
      }
    </ChecklistFields>
    <footer>
      <TickCount draft={@draft}/>
      if @mine.is_saved and @paper.allowed.has(:withdraw) {
        <WithdrawButton id={id} saved={@mine.checklist}/>
      }
      if @mine.refusal is none { <button class="primary">"Save review"</button> }
    </footer>
  </form>
}

// This stays while its box is unticked, since the answer is only dropped by a save.
view AnswerAtTick(mine: OwnReview, draft: Draft<Checklist>, weakness: Weakness) {
  live is_reopened = draft.lines[Int(weakness)].value() != mine.checklist.lines[Int(weakness)]

  shown = answer_to(mine.answers, weakness) else return

  <div class="answer-at-tick">
    <AnswerLine shown={shown}/>
    if mine.refusal is none {
      <small role="status" class={if @is_reopened { "danger" } else { "muted" }}>
        if @is_reopened {
          "Saving will drop this answer for good."
        } else {
          "Unticking this or changing its note drops the answer for good."
        }
      </small>
    }
  </div>
}

view WithdrawButton(id: Text, saved: Checklist) {
  live decision = calls.deciding_on(saved)

  <button
    type="button"
    class="ghost"
    on.click={
      if await dialog.confirm(
        "Withdraw your review?",
        detail: "Your ticks and notes are deleted, and so are any answers to them.",
        accept: "Withdraw it",
        is_destructive: true,
      ) {
        await Server.reviews.withdraw(id, @decision.seen)
        form.reset()
        router.push("/papers/{id}")
      }
    }
  >
    "Withdraw"
  </button>
}
