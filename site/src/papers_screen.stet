// The first screen, which lists the group's papers.
import ../../src/papers
import ./layout { Field, Layout }

view PapersScreen() at "/" in Layout {
  live listed = await Server.papers.list()

  <header>
    <h1>"Papers"</h1>
    <button on.click={Server.sign_out("/")}>"Sign out"</button>
  </header>
  <form
    on.submit={
      await Server.papers.add(form)
      form.reset()
    }
  >
    <Field label="Title" name="title" required/>
    <button class="primary">"Add paper"</button>
  </form>
  <ul class="list">
    for paper in @listed { <li>{paper.title}</li> }
  </ul>
}
