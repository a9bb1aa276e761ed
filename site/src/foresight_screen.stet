// What each colleague tends to foresee, as a card for each and a table of them all.
import fields
import locale
import extra/data_table
import ../../share/weaknesses { Weakness }
import ../../src/foresight { TrackRecord }
import ../../src/scoring { Score }
import ./layout { Shell }
import ./panel { SmallPanel }
import ./record_summary { RecordSummary }

view ForesightScreen() at "/foresight" in Shell {
  live records = await Server.foresight.everyone()
  live scored = @records.filter(record => record.paper_count > 0)
  live unscored = @records.filter(record => record.paper_count == 0)

  <title>"Foresight"</title>
  <hgroup>
    <h1>"Who foresees what"</h1>
    <p>
      "A catch is a weakness that you ticked, and that the referees then raised on the same paper. "
      "A tick is headed off if the authors answered it with Fixed, and the referees' report then didn't raise it. Suggested pairs go by catches alone."
    </p>
  </hgroup>
  if @scored.is_empty() {
    <p class="empty">
      "This fills in once a paper has both a practice review and a referees' report."
    </p>
  } else {
    <ul class="cards">
      for record in @scored key record.colleague.id { <RecordCard record={record}/> }
    </ul>
    if not @unscored.is_empty() {
      <p class="muted">
        "No refereed reviews yet: {locale.list(@unscored.map(record => record.colleague.name))}."
      </p>
    }
    <section>
      <hgroup>
        <h2>"Catches by kind of weakness"</h2>
        <p>
          "“2 of 3” means that the referees raised it on three papers that this colleague reviewed, and they had ticked it on two. “–” means that it was never raised on a paper that they reviewed."
        </p>
      </hgroup>
      <HeatMap records={@scored}/>
    </section>
  }
}

view RecordCard(record: TrackRecord) {
  <li class="card">
    <SmallPanel caught={record.kinds_caught}/>
    <div>
      <h2>
        <a href="/foresight/{record.colleague.id}">{record.colleague.name}</a>
        if record.colleague.has_left { <span class="badge">"Has left"</span> }
      </h2>
      <RecordSummary record={record}/>
    </div>
    <p class="strengths">
      if record.kinds_caught.is_empty() { <span class="muted">"No catches yet"</span> }
      for i, kind in record.kinds_caught key kind {
        if i < 3 { <span class="badge caught">{kind.label}</span> }
      }
    </p>
  </li>
}

data KindRow { weakness: Weakness }

KindRow is fields.Fields

view HeatMap(records: List<TrackRecord>) {
  live rows = Weakness.all
    .filter(kind => records.any(record => record.scores[Int(kind)].chances > 0))
    .map(weakness => KindRow { weakness })
  live columns = [
    data_table.column("weakness", "Weakness", sortable: false, width: 200, cell_class: "wrap"),
  ]
    + records.map(
      record => data_table.column(record.colleague.id, record.colleague.name, has_data: false)
    )
  live table = data_table.table(@rows, row => row.weakness.name, @columns, is_paged: false)

  <data_table.Table
    table={@table}
    label="Catches by kind of weakness"
    empty="The referees haven't raised anything on these papers."
    class="pin-first heat-map"
    cards={false}
  >
    view cell(row, field) {
      if records.first_where(record => record.colleague.id == field) is some(record) {
        <HeatCell score={record.scores[Int(row.weakness)]}/>
      } else {
        "{row.weakness.label}"
      }
    }
  </data_table.Table>
}

view HeatCell(score: Score) {
  if score.chances == 0 {
    <span class="heat untested">"–"</span>
  } else {
    <span class="heat level-{(3 * score.catches).ceil_div(score.chances)}">
      "{score.catches} of {score.chances}"
    </span>
  }
}
