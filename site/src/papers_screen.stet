// The first screen, which lists the group's papers.
import icons { Icon }
import extra/data_table
import ../../src/account
import ../../src/papers { ListedPaper, Stage }
import ../../src/to_do
import ./bars { Bar }
import ./layout { Shell }
import ./stages { StageBadge, stage_label }
import ./to_do_list { ToDoList }

view PapersScreen() at "/" in Shell {
  live me = await Server.account.me()
  live listed = await Server.papers.list()
  live waiting = await Server.to_do.mine()

  <title>"Papers"</title>
  <header>
    <hgroup>
      <h1>"Papers"</h1>
      <p>"We review each one ourselves, and then check that against the journal's referees."</p>
    </hgroup>
    <a class="button primary" href="/papers/new"><Icon name={icons.plus}/>"Add a paper"</a>
  </header>
  <ToDoList items={@waiting}/>
  if @listed.is_empty() {
    <FirstSteps is_leader={@me.is_leader}/>
  } else {
    <PaperTable listed={@listed}/>
  }
}

view FirstSteps(is_leader: Bool) {
  <p class="empty">
    "There are no papers yet. Add the next one that's nearly ready for a journal."
  </p>
  if is_leader {
    <p>
      "To set up your group, "
      <a href="/account">"give your name"</a>
      " and "
      <a href="/people">"invite your colleagues"</a> "."
    </p>
  }
  <section>
    <h2>"How it works"</h2>
    <ol class="columns steps">
      <li>
        <b>"Practice review"</b>
        "Colleagues tick the weaknesses that they see, without seeing each other's ticks."
      </li>
      <li>
        <b>"With the journal"</b>"An author marks the paper as submitted, which locks the reviews."
      </li>
      <li>
        <b>"Refereed"</b>
        "An author enters what the referees raised. Each tick that matches is a catch."
      </li>
      <li>
        <b>"The next paper"</b>
        "The leader is shown the two colleagues whose catches cover the most."
      </li>
    </ol>
  </section>
}

view PaperTable(listed: List<ListedPaper>) {
  live stages =
    Stage.all.map(stage => data_table.FilterOption { value: stage.name, label: stage_label(stage) })
  live columns = [
    data_table.column("title", "Paper", cell_class: "wrap", also_shows: ["authors"]),
    data_table.column("journal", "Journal", cell_class: "wide-only"),
    data_table.column("stage", "Stage", options: @stages),
    data_table.column("review_count", "Reviews"),
    data_table.column("foreseen", "Foreseen"),
  ]
  live table = data_table.table(listed, paper => paper.id, @columns)

  <data_table.DataTable table={@table} label="Papers">
    view cell(paper, field) {
      match field {
        "title" => <div class="titled">
          <a class="row-link" href="/papers/{paper.id}">{paper.title}</a>
          <small>{paper.authors}</small>
        </div>
        "stage" => <StageBadge stage={paper.stage}/>
        "review_count" => <span class="review-count">{paper.review_count}</span>
        "foreseen" => if paper.raised > 0 and paper.review_count > 0 {
          <span class="foreseen">
            <Bar
              caught={paper.foreseen}
              other={paper.raised - paper.foreseen}
              scale={paper.raised}
            />
            "{paper.foreseen} of {paper.raised}"
          </span>
        } else {
          <span class="muted">"–"</span>
        }
        else => "{@table.cell_text(paper, field)}"
      }
    }
  </data_table.DataTable>
}
