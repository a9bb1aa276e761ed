// Adding a paper, and editing one.
import calls
import drafts
import editing { Draft }
import router
import ../../share/details { Details }
import ../../src/colleagues { Colleague }
import ./layout { Field, Shell }
import ./people_picker { PeoplePicker }
import ../../src/account
import ../../src/papers

view NewPaperScreen() at "/papers/new" in Shell {
  live me = await Server.account.me()
  live group = await Server.colleagues.possible_authors()
  var draft = Draft<Details>.blank().preset((edit new) => new.author_ids.set([@me.id]))
  var typed_name = ""

  <title>"Add a paper"</title>
  <form
    class="page-narrow"
    edits={edit @draft}
    key="new"
    on.submit={
      check_picked(@typed_name)
      id = await Server.papers.add(form)
      form.reset()
      router.replace("/papers/{id}")
    }
  >
    <h1>"Add a paper"</h1>
    <drafts.Autosave name="paper"/>
    <DetailFields draft={edit @draft} typed_name={edit @typed_name} known={@group}/>
    <footer>
      <button
        type="button"
        on.click={
          form.reset()
          router.push("/")
        }
      >
        "Cancel"
      </button>
      <button class="primary">"Add paper"</button>
    </footer>
  </form>
}

view EditPaperScreen(id: Text) at "/papers/{id}/edit" in Shell {
  live paper = await Server.papers.one(id, :update)
  live group = await Server.colleagues.possible_authors()
  var draft = Draft.of(@paper.details)
  var typed_name = ""

  <title>"Edit the paper"</title>
  <form
    class="page-narrow"
    edits={edit @draft}
    key={id}
    on.submit={
      check_picked(@typed_name)
      await Server.papers.update(id, form)
      router.push("/papers/{id}")
    }
  >
    <h1>"Edit the paper"</h1>
    <drafts.Autosave name="paper"/>
    <DetailFields
      draft={edit @draft}
      typed_name={edit @typed_name}
      known={@group + @paper.authors.filter(author => @group.all(it => it.id != author.id))}
    />
    <footer>
      <button
        type="button"
        on.click={
          form.reset()
          router.push("/papers/{id}")
        }
      >
        "Cancel"
      </button>
      <button class="primary">"Save"</button>
    </footer>
  </form>
}

// A name that's only typed looks as if it counts, but would leave that author free to review.
fn check_picked(typed_name: Str) {
  if not typed_name.is_blank() {
    fail calls.invalid("Pick “{typed_name.trim()}” from the list of authors, or clear it.")
  }
}

view DetailFields(edit draft: Draft<Details>, edit typed_name: Text, known: List<Colleague>) {
  <Field label="Title" value={edit @draft.title} required/>
  <div class="field" form-part={edit @draft.author_ids}>
    <PeoplePicker
      label="Authors in the group"
      known={known}
      chosen_ids={@draft.author_ids.filter_map(id => id.value())}
      search={edit @typed_name}
      on.change={
        @draft.author_ids.clear()
        for id in value { @draft.author_ids.push(Draft.of(id)) }
      }
    />
    <small class="muted">
      "Anyone saved as an author can never review this paper or its later rounds, even if they're taken off later."
    </small>
  </div>
  <div class="columns fields">
    <Field label="Journal" value={edit @draft.journal}/>
    <Field label="Reviews wanted by" type="date" value={edit @draft.reviews_due}/>
  </div>
  <Field label="Link to the manuscript" type="url" placeholder="https://" value={edit @draft.link}/>
  <div><label>"Abstract" <textarea rows="5" value={edit @draft.summary}></textarea></label></div>
}
