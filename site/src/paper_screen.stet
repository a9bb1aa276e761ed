// One paper: what it is, where it stands, and what has been said about it.
import icons { Icon }
import locale
import ../../share/assessment { Assessment, is_catch }
import ../../share/weaknesses { Weakness }
import ../../src/papers { ShownPaper }
import ../../src/reviews { ShownReview }
import ./findings { Comparison, Findings }
import ./layout { PersonName, Shell }
import ./paper_actions { PaperMenu, SubmitButton }
import ./stages { Progress }
import ./suggestion { PairSuggestion }
import ./wording { catches_from }
import ../../src/reports
import ../../src/suggestions

view PaperScreen(id: Text) at "/papers/{id}" in Shell {
  live paper = await Server.papers.one(id)
  live reviews = await Server.reviews.of_paper(id)
  live mine = await Server.reviews.mine(id)
  live report = await Server.reports.of_paper(id)

  <title>{@paper.details.title}</title>
  <header class="paper-header">
    <hgroup>
      <h1>{@paper.details.title}</h1>
      <p>"By {locale.list(@paper.authors.map(author => author.name))}"</p>
    </hgroup>
    if @paper.allowed.has(:update) { <PaperMenu paper={@paper}/> }
  </header>
  <Progress paper={@paper} reported_at={@report?.entered_at}>
    if @paper.allowed.has(:submit) { <SubmitButton paper={@paper}/> }
    if @paper.allowed.has(:review) {
      <a class="button" class.primary={not @mine.is_saved} href="/papers/{id}/review">
        <Icon name={icons.list_checks}/>
        if @mine.is_saved { "Change your review" } else { "Review this paper" }
      </a>
    }
    if @paper.allowed.has(:report) {
      <a class="button" class.primary={@report is none} href="/papers/{id}/report">
        <Icon name={icons.mail_open}/>
        if @report is none { "Enter the referees' report" } else { "Correct the report" }
      </a>
    }
  </Progress>
  if @paper.allowed.has(:ask) { <SuggestedReviewers id={id}/> }
  <div class="paper-body">
    <div class="stack">
      if @report is some(report) {
        <Comparison reviews={@reviews} report={report.assessment}/>
      } else {
        <Findings reviews={@reviews}/>
      }
    </div>
    <aside class="stack">
      <Reviewers reviews={@reviews} report={@report?.assessment}/>
      <About paper={@paper}/>
    </aside>
  </div>
}

view SuggestedReviewers(id: Text) {
  live suggestion = Server.suggestions.for_paper(id)

  if @suggestion is some(suggestion) { <PairSuggestion suggestion={suggestion}/> }
}

view Reviewers(reviews: List<ShownReview>, report: Assessment?) {
  if reviews.is_empty() { return }
  <div class="stack">
    <h2>"Reviewers"</h2>
    <ul class="list reviewers">
      for review in reviews key review.reviewer.id {
        <li>
          <PersonName name={review.reviewer.name}/>
          <small class="end">{tally(review.assessment, report)}</small>
        </li>
      }
    </ul>
  </div>
}

fn tally(review: Assessment?, report: Assessment?) -> Text {
  ticked = review else return "Sealed"
  raised = report else return "{ticked.findings.size} ticked"
  catches_from(Weakness.all.count(kind => is_catch(ticked, raised, kind)), ticked.findings.size)
}

view About(paper: ShownPaper) {
  live details = paper.details

  <div class="stack about">
    <h2>"About the paper"</h2>
    if not @details.summary.is_blank() { <p class="prose">{@details.summary}</p> }
    <dl class="facts">
      <dt>"Journal"</dt>
      <dd>
        if @details.journal.is_blank() { "Not chosen yet" } else { "{@details.journal}" }
      </dd>
      if @details.reviews_due is some(day) {
        <dt>"Reviews wanted by"</dt>
        <dd>{locale.date(day)}</dd>
      }
    </dl>
    <ManuscriptLink paper={paper}/>
  </div>
}

pub view ManuscriptLink(paper: ShownPaper) {
  link = paper.details.link else return
  address = safe_href(link) else return

  <a class="button" href={address} target="_blank" rel="noreferrer">
    <Icon name={icons.external_link}/>"Open the manuscript"
  </a>
}
