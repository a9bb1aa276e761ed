// Where an author enters what the journal's referees raised.
import calls
import drafts
import editing { Draft }
import router
import widgets/dialog
import ../../share/assessment { Assessment }
import ../../src/papers
import ../../src/reports { ShownReport }
import ./checklist { ChecklistFields, TickCount }
import ./layout { Shell }

view ReportScreen(id: Text) at "/papers/{id}/report" in Shell {
  live paper = await Server.papers.one(id, :report)
  live report = await Server.reports.of_paper(id)
  var draft = Draft.of((@report?.assessment else Assessment {}).to_checklist())

  <title>"The referees' report"</title>
  <hgroup>
    <h1>"What did the referees raise?"</h1>
    <p>
      "Tick whatever any of them objected to in " <a href="/papers/{id}">{@paper.details.title}</a>
    </p>
  </hgroup>
  <form
    class="checklist full-width"
    edits={edit @draft}
    key={id}
    on.submit={
      await Server.reports.save(id, form)
      router.push("/papers/{id}")
    }
  >
    <drafts.Autosave name="report"/>
    <ChecklistFields
      draft={edit @draft}
      note_prompt="In the referee's words (optional)"
      remarks_label="Anything else that they said"
    />
    <footer>
      <TickCount draft={@draft}/>
      if @report is some(saved) { <RemoveButton id={id} saved={saved}/> }
      <button class="primary">"Save report"</button>
    </footer>
  </form>
}

view RemoveButton(id: Text, saved: ShownReport) {
  live decision = calls.deciding_on(saved)

  <button
    type="button"
    class="ghost"
    on.click={
      detail = "The catches on this paper stop counting until a report is entered again."
      if await dialog.confirm(
        "Remove this report?",
        detail: detail,
        accept: "Remove it",
        is_destructive: true,
      ) {
        await Server.reports.remove(id, @decision.seen)
        form.reset()
        router.push("/papers/{id}")
      }
    }
  >
    "Remove"
  </button>
}
