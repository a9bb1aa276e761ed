// The first screen, which lists the group's papers.
import ../../src/papers
import ./layout { Field, Shell }

view PapersScreen() at "/" in Shell {
  live listed = await Server.papers.list()

  <h1>"Papers"</h1>
  <form
    on.submit={
      await Server.papers.add(form)
      form.reset()
    }
  >
    <Field label="Title" name="title" required/>
    <button class="primary">"Add paper"</button>
  </form>
  <ul class="list">
    for paper in @listed { <li>{paper.title}</li> }
  </ul>
}
