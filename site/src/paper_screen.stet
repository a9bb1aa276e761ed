// One paper: what it is, where it stands, and what has been said about it.
import icons { Icon }
import locale
import ../../src/blind_spots
import ../../src/paper_history
import ../../src/papers { ShownPaper }
import ../../src/reports
import ../../src/requests { Lineup }
import ../../src/reviews
import ./findings { Comparison, Findings }
import ./history_list { History }
import ./layout { Shell }
import ./manuscript_link { ManuscriptLink }
import ./paper_actions { PaperMenu, SubmitButton }
import ./reviewers { Reviewers, SuggestedReviewers }
import ./round_links { RoundLinks }
import ./stages { Progress }
import ./ticks { unanswered_count }

view PaperScreen(id: Text) at "/papers/{id}" in Shell {
  live paper = await Server.papers.one(id)
  live reviews = await Server.reviews.of_paper(id)
  live mine = await Server.reviews.mine(id)
  live lineup = await Server.requests.of_paper(id)
  live report = await Server.reports.of_paper(id)
  live history = await Server.paper_history.of_paper(id)

  <title>{@paper.details.title}</title>
  <header class="paper-header">
    <hgroup>
      <h1>{@paper.details.title}</h1>
      <p>"By {locale.list(@paper.authors.map(author => author.name))}"</p>
      <RoundLinks paper={@paper}/>
    </hgroup>
    if @paper.allowed.has(:update) { <PaperMenu paper={@paper}/> }
  </header>
  <Progress paper={@paper} reported_at={@report?.entered_at}>
    if @paper.allowed.has(:submit) {
      <SubmitButton paper={@paper} lineup={@lineup} unanswered={unanswered_count(@reviews)}/>
    }
    if @paper.allowed.has(:review) or (@mine.is_saved and @paper.allowed.has(:withdraw)) {
      <ReviewButtons paper={@paper} lineup={@lineup} has_reviewed={@mine.is_saved}/>
    }
    if @paper.allowed.has(:report) {
      <a class="button" class.primary={@report is none} href="/papers/{id}/report">
        <Icon name={icons.mail_open}/>
        if @report is none { "Enter the referees' report" } else { "Correct the report" }
      </a>
    }
  </Progress>
  if @paper.allowed.has(:ask) {
    <SuggestedReviewers id={id} lineup={@lineup}/>
  }
  <div class="paper-body">
    <div class="stack">
      if @report is some(report) {
        <Comparison reviews={@reviews} report={report.assessment}/>
      } else {
        <Findings paper={@paper} reviews={@reviews}/>
      }
      <History lines={@history}/>
    </div>
    <aside class="stack">
      <Reviewers paper={@paper} reviews={@reviews} lineup={@lineup} report={@report?.assessment}/>
      <About paper={@paper}/>
      if @paper.stage is :draft { <OftenMissed/> }
    </aside>
  </div>
}

view ReviewButtons(paper: ShownPaper, lineup: Lineup, has_reviewed: Bool) {
  live is_asked = lineup.open.any(request => request.is_mine and not request.is_declined)

  if @is_asked {
    <button class="ghost" on.click={await Server.requests.decline(paper.id)}>"Decline"</button>
  }
  <a class="button" class.primary={@is_asked} href="/papers/{paper.id}/review">
    <Icon name={icons.list_checks}/>
    if has_reviewed { "Change your review" } else { "Review this paper" }
  </a>
}

view OftenMissed() {
  live worst = Server.blind_spots.worst()

  kinds = @worst else return

  if kinds.is_empty() { return }
  <div class="stack">
    <h2>"Check before it goes"</h2>
    <p class="muted">
      "These are "
      <a href="/blind-spots">"our blind spots"</a>
      ": referees raise them, and we usually don't."
    </p>
    <ul class="list often-missed">
      for kind in kinds key kind {
        <li><div><b>{kind.label}</b><small>{kind.hint}</small></div></li>
      }
    </ul>
  </div>
}

view About(paper: ShownPaper) {
  live details = paper.details

  <div class="stack about">
    <h2>"About the paper"</h2>
    if not @details.summary.is_blank() { <p class="prose">{@details.summary}</p> }
    <dl class="facts">
      <dt>"Journal"</dt>
      <dd>
        if @details.journal.is_blank() { "Not chosen yet" } else { "{@details.journal}" }
      </dd>
      if @details.reviews_due is some(day) {
        <dt>"Reviews wanted by"</dt>
        <dd>{locale.date(day)}</dd>
      }
      // An author can read the sealed reviews, so nobody is one for a while unseen.
      if not paper.former_authors.is_empty() {
        <dt>"Former authors"</dt>
        <dd>{locale.list(paper.former_authors.map(author => author.name))}</dd>
      }
    </dl>
    <ManuscriptLink paper={paper}/>
  </div>
}
