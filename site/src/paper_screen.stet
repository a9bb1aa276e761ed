// One paper: what it is, where it stands, and what has been said about it.
import icons { Icon }
import locale
import ../../src/papers { ShownPaper }
import ../../src/reviews { ShownReview }
import ./findings { Findings }
import ./layout { PersonName, Shell }
import ./paper_actions { PaperMenu, SubmitButton }
import ./stages { Progress }

view PaperScreen(id: Text) at "/papers/{id}" in Shell {
  live paper = await Server.papers.one(id)
  live reviews = await Server.reviews.of_paper(id)
  live mine = await Server.reviews.mine(id)

  <title>{@paper.details.title}</title>
  <header class="paper-header">
    <hgroup>
      <h1>{@paper.details.title}</h1>
      <p>"By {locale.list(@paper.authors.map(author => author.name))}"</p>
    </hgroup>
    if @paper.allowed.has(:update) { <PaperMenu paper={@paper}/> }
  </header>
  <Progress paper={@paper}>
    if @paper.allowed.has(:submit) { <SubmitButton paper={@paper}/> }
    if @paper.allowed.has(:review) {
      <a class="button" class.primary={not @mine.is_saved} href="/papers/{id}/review">
        <Icon name={icons.list_checks}/>
        if @mine.is_saved { "Change your review" } else { "Review this paper" }
      </a>
    }
  </Progress>
  <div class="paper-body">
    <div class="stack"><Findings reviews={@reviews}/></div>
    <aside class="stack">
      <Reviewers reviews={@reviews}/>
      <About paper={@paper}/>
    </aside>
  </div>
}

view Reviewers(reviews: List<ShownReview>) {
  if reviews.is_empty() { return }
  <div class="stack">
    <h2>"Reviewers"</h2>
    <ul class="list reviewers">
      for review in reviews key review.reviewer.id {
        <li>
          <PersonName name={review.reviewer.name}/>
          <small class="end">
            if review.assessment is some(assessment) { "{assessment.findings.size} ticked" } else { "Sealed" }
          </small>
        </li>
      }
    </ul>
  </div>
}

view About(paper: ShownPaper) {
  live details = paper.details

  <div class="stack about">
    <h2>"About the paper"</h2>
    if not @details.summary.is_blank() { <p class="prose">{@details.summary}</p> }
    <dl class="facts">
      <dt>"Journal"</dt>
      <dd>
        if @details.journal.is_blank() { "Not chosen yet" } else { "{@details.journal}" }
      </dd>
      if @details.reviews_due is some(day) {
        <dt>"Reviews wanted by"</dt>
        <dd>{locale.date(day)}</dd>
      }
    </dl>
    <ManuscriptLink paper={paper}/>
  </div>
}

pub view ManuscriptLink(paper: ShownPaper) {
  link = paper.details.link else return
  address = safe_href(link) else return

  <a class="button" href={address} target="_blank" rel="noreferrer">
    <Icon name={icons.external_link}/>"Open the manuscript"
  </a>
}
