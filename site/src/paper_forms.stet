// Adding a paper, and editing one.
import editing { Draft }
import router
import ../../share/details { Details }
import ../../src/colleagues { Colleague }
import ./layout { Field, Shell }
import ./people_picker { PeoplePicker }
import ../../src/account
import ../../src/papers

view NewPaperScreen() at "/papers/new" in Shell {
  live me = await Server.account.me()
  live group = await Server.colleagues.current()
  var draft = Draft<Details>.blank().preset((edit new) => new.author_ids.set([@me.id]))

  <title>"Add a paper"</title>
  <form
    class="page-narrow"
    edits={edit @draft}
    key="new"
    on.submit={
      id = await Server.papers.add(form)
      form.reset()
      router.replace("/papers/{id}")
    }
  >
    <h1>"Add a paper"</h1>
    <DetailFields draft={edit @draft} known={@group}/>
    <footer>
      <button type="button" on.click={router.push("/")}>"Cancel"</button>
      <button class="primary">"Add paper"</button>
    </footer>
  </form>
}

view EditPaperScreen(id: Text) at "/papers/{id}/edit" in Shell {
  live paper = await Server.papers.one(id, :update)
  live group = await Server.colleagues.current()
  var draft = Draft.of(@paper.details)

  <title>"Edit the paper"</title>
  <form
    class="page-narrow"
    edits={edit @draft}
    key={id}
    on.submit={
      await Server.papers.update(id, form)
      router.push("/papers/{id}")
    }
  >
    <h1>"Edit the paper"</h1>
    <DetailFields draft={edit @draft} known={@group + @paper.authors.filter(it => it.has_left)}/>
    <footer>
      <button type="button" on.click={router.push("/papers/{id}")}>"Cancel"</button>
      <button class="primary">"Save"</button>
    </footer>
  </form>
}

view DetailFields(edit draft: Draft<Details>, known: List<Colleague>) {
  <Field label="Title" value={edit @draft.title} required/>
  <div class="field" form-part={edit @draft.author_ids}>
    <PeoplePicker
      label="Authors in the group"
      known={known}
      chosen_ids={@draft.author_ids.filter_map(id => id.value())}
      on.change={
        @draft.author_ids.clear()
        for id in value { @draft.author_ids.push(Draft.of(id)) }
      }
    />
    <small class="muted">
      "Anyone saved as an author can never review this paper, even if they're taken off later."
    </small>
  </div>
  <div class="columns fields">
    <Field label="Journal" value={edit @draft.journal}/>
    <Field label="Reviews wanted by" type="date" value={edit @draft.reviews_due}/>
  </div>
  <Field label="Link to the manuscript" type="url" placeholder="https://" value={edit @draft.link}/>
  <div><label>"Abstract" <textarea rows="5" value={edit @draft.summary}></textarea></label></div>
}
