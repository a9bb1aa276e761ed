// One colleague's track record, and the papers that it comes from.
import icons { Icon }
import ../../src/foresight { ReviewedPaper }
import ../../src/scoring { Score }
import ./bars { Bar, BarLegend }
import ./layout { Shell }
import ./panel { SmallPanel }
import ./record_summary { RecordSummary }

view ProfileScreen(id: Text) at "/foresight/{id}" in Shell {
  live profile = await Server.foresight.profile(id)
  live record = @profile.record

  <title>{@record.colleague.name}</title>
  <div class="row profile-header">
    <SmallPanel caught={@record.kinds_caught}/>
    <hgroup><h1>{@record.colleague.name}</h1><RecordSummary record={@record}/></hgroup>
  </div>
  if @profile.papers.is_empty() {
    <p class="empty">"None of the papers that they've reviewed has been refereed yet."</p>
  } else {
    <div class="columns">
      <section>
        <h2>"What they foresee"</h2>
        <ScoreBars scores={@record.scores}/>
        <HeadedOff scores={@record.scores}/>
      </section>
      <section>
        <h2>"Paper by paper"</h2>
        <ul class="list">
          for paper in @profile.papers { <PaperRow paper={paper}/> }
        </ul>
      </section>
    </div>
  }
}

view ScoreBars(scores: List<Score>) {
  live raised = scores.filter(it => it.chances > 0).sorted_by(it => (-it.catches, it.chances))
  live scale = scores.map(it => it.chances).max() else 0

  if @raised.is_empty() {
    <p class="empty">"The referees haven't raised anything on these papers."</p>
  } else {
    <BarLegend parts={[(:caught, "Caught"), (:other, "Raised, but not ticked")]}/>
    <ul class="list scores">
      for score in @raised key score.weakness {
        <li>
          <span class="kind">{score.weakness.label}</span>
          <Bar caught={score.catches} other={score.chances - score.catches} scale={@scale}/>
          <span class="count">"{score.catches} of {score.chances}"</span>
        </li>
      }
    </ul>
  }
}

view HeadedOff(scores: List<Score>) {
  live credited = scores.filter(it => it.headed_off > 0).sorted_by(it => -it.headed_off)

  if @credited.is_empty() { return }
  <h2>"What they headed off"</h2>
  <ul class="list headed-off-kinds">
    for score in @credited key score.weakness {
      <li>
        <span>{score.weakness.label}</span>
        <span class="count end">{score.headed_off.with_noun("paper", "papers")}</span>
      </li>
    }
  </ul>
}

view PaperRow(paper: ReviewedPaper) {
  <li>
    <div class="reviewed">
      <a href="/papers/{paper.id}">{paper.title}</a>
      for kind in paper.caught key kind {
        <span class="badge caught"><Icon name={icons.check} aria-label="Caught"/>{kind.label}</span>
      }
      for kind in paper.headed_off key kind {
        <span class="badge success">
          <Icon name={icons.shield_check}/>"Headed off: {kind.label}"
        </span>
      }
      for kind in paper.missed key kind {
        <span class="badge missed"><Icon name={icons.x} aria-label="Missed"/>{kind.label}</span>
      }
    </div>
  </li>
}
