// What everyone misses.
import ../../src/blind_spots { Overview, Spot }
import ./bars { Bar, BarLegend, percent }
import ./layout { Shell }

view BlindSpotsScreen() at "/blind-spots" in Shell {
  live overview = await Server.blind_spots.overview()
  live scale = @overview.spots.map(times_raised).max() else 0

  <title>"Blind spots"</title>
  <hgroup>
    <h1>"Blind spots"</h1>
    <p>"What the journals' referees raised after every one of our reviewers had let it through."</p>
  </hgroup>
  if @overview.paper_count == 0 {
    <p class="empty">"This fills in once an author has entered a referees' report."</p>
  } else if @overview.spots.is_empty() {
    <p class="empty">"So far, no referee has raised anything on the checklist."</p>
  } else {
    <Totals overview={@overview}/>
    <section>
      <h2>"Most often missed first"</h2>
      <BarLegend
        parts={[
          (:missed, "Missed by everyone"),
          (:caught, "Foreseen by someone"),
          (:other, "No practice review"),
        ]}
      />
      <div class="spots">
        for spot in @overview.spots { <SpotRow spot={spot} scale={@scale}/> }
      </div>
    </section>
  }
}

fn times_raised(spot: Spot) -> Int { spot.missed_on.size + spot.foreseen + spot.unreviewed }

view Totals(overview: Overview) {
  live foreseen = overview.spots.sum(spot => spot.foreseen)
  live missed = overview.spots.sum(spot => spot.missed_on.size)

  <dl class="stats">
    <div><dt>"Papers refereed"</dt><dd>{overview.paper_count}</dd></div>
    <div><dt>"Weaknesses raised"</dt><dd>{overview.spots.sum(times_raised)}</dd></div>
    <div>
      <dt>"Foreseen"</dt>
      <dd>{@foreseen}</dd>
      if @foreseen + @missed > 0 {
        <dd>"{percent(@foreseen, @foreseen + @missed)}% of those on reviewed papers"</dd>
      }
    </div>
    <div><dt>"Missed by everyone"</dt><dd>{@missed}</dd></div>
    <div>
      <dt>"Warned, but not fixed"</dt>
      <dd>{overview.spots.sum(spot => spot.unfixed_on.size)}</dd>
      <dd>"These count as foreseen"</dd>
    </div>
  </dl>
}

view SpotRow(spot: Spot, scale: Int) {
  live missed = spot.missed_on.size

  <details name="spot">
    <summary>
      <span class="kind">
        <b>{spot.weakness.label}</b>
        if @missed > 0 and spot.foreseen == 0 { <span class="badge danger">"Never caught"</span> }
        if not spot.unfixed_on.is_empty() {
          <span class="badge warning">"{spot.unfixed_on.size} not fixed"</span>
        }
      </span>
      <Bar caught={spot.foreseen} missed={@missed} other={spot.unreviewed} scale={scale}/>
      <span class="count">
        if @missed + spot.foreseen == 0 {
          "Not reviewed"
        } else {
          "Missed {@missed} of {@missed + spot.foreseen}"
        }
      </span>
    </summary>
    <p>"{spot.weakness.hint}. Raised on {times_raised(spot).with_noun("paper", "papers")}."</p>
    <ul>
      for paper in spot.missed_on {
        <li>"Missed on " <a href="/papers/{paper.id}">{paper.title}</a></li>
      }
      for paper in spot.unfixed_on {
        <li>"Warned, but not fixed, on " <a href="/papers/{paper.id}">{paper.title}</a></li>
      }
    </ul>
  </details>
}
