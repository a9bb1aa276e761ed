// The authors' answer to one tick, and the form that gives it.
import calls
import ../../share/answer { Stance }
import ../../src/answers { Tick }
import ../../src/reviews { ShownAnswer }

pub view AnswerLine(shown: ShownAnswer) {
  live stance = shown.answer.stance

  <div class="answer">
    <div>
      <b class="badge" class.success={@stance is :fixed}>{@stance.label}</b>
      " "
      <small>"Answered by {shown.by_name}"</small>
    </div>
    if not shown.answer.note.is_blank() { <div class="prose">{shown.answer.note}</div> }
  </div>
}

pub view AnswerControls(tick: Tick, reviewer_name: Str) {
  var is_open = false
  live subject = "{reviewer_name}'s tick of {tick.finding.weakness.label}"
  live button_id: HtmlName = "answer-{tick.reviewer_id}-{tick.finding.weakness.name}"

  <span class="controls">
    if tick.answer is none { <span class="status warning wide-only">"Unanswered"</span> }
    <button
      id={@button_id}
      class="small"
      class.ghost={tick.answer is not none}
      aria-label={
        if tick.answer is none { "Answer {@subject}" } else { "Change the answer to {@subject}" }
      }
      disabled={@is_open}
      on.click={@is_open = true}
    >
      if tick.answer is none { "Answer" } else { "Change" }
    </button>
  </span>
  if @is_open {
    <AnswerForm
      tick={tick}
      subject={@subject}
      on.close={
        @is_open = false
        Window.focus(@button_id)
      }
    />
  }
}

view AnswerForm(tick: Tick, subject: Str, on.close) {
  live decision = calls.deciding_on(tick)

  <form
    aria-label="Your answer to {subject}"
    on.submit={
      await Server.answers.give(@decision.seen, form)
      await on.close()
    }
  >
    <fieldset name="stance" aria-label="Answer">
      for stance in Stance.all key stance {
        <label>
          <input
            type="radio"
            name="stance"
            value={stance.name}
            checked={tick.answer?.stance == stance}
            autofocus={stance == (tick.answer?.stance else :fixed)}
            required
          />
          {stance.label}
        </label>
      }
    </fieldset>
    <div>
      <label>
        "Note (optional)"
        <textarea name="note" rows="2" value={tick.answer?.note else ""}></textarea>
      </label>
    </div>
    <div class="row">
      <button class="primary">"Save answer"</button>
      <button type="button" class="ghost" on.click={on.close()}>"Cancel"</button>
      if tick.answer is not none {
        <button
          type="button"
          class="ghost"
          on.click={
            await Server.answers.clear(@decision.seen)
            await on.close()
          }
        >
          "Clear answer"
        </button>
      }
    </div>
  </form>
}
