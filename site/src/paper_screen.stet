// One paper: what it is, where it stands, and what has been said about it.
import icons { Icon }
import locale
import ../../src/papers { ShownPaper }
import ./layout { Shell }
import ./paper_actions { PaperMenu, SubmitButton }
import ./stages { Progress }

view PaperScreen(id: Text) at "/papers/{id}" in Shell {
  live paper = await Server.papers.one(id)

  <title>{@paper.details.title}</title>
  <header class="paper-header">
    <hgroup>
      <h1>{@paper.details.title}</h1>
      <p>"By {locale.list(@paper.authors.map(author => author.name))}"</p>
    </hgroup>
    if @paper.allowed.has(:update) { <PaperMenu paper={@paper}/> }
  </header>
  <Progress paper={@paper}>
    if @paper.allowed.has(:submit) { <SubmitButton paper={@paper}/> }
  </Progress>
  <About paper={@paper}/>
}

view About(paper: ShownPaper) {
  live details = paper.details

  <div class="stack about">
    <h2>"About the paper"</h2>
    if not @details.summary.is_blank() { <p class="prose">{@details.summary}</p> }
    <dl class="facts">
      <dt>"Journal"</dt>
      <dd>
        if @details.journal.is_blank() { "Not chosen yet" } else { "{@details.journal}" }
      </dd>
      if @details.reviews_due is some(day) {
        <dt>"Reviews wanted by"</dt>
        <dd>{locale.date(day)}</dd>
      }
    </dl>
    <ManuscriptLink paper={paper}/>
  </div>
}

pub view ManuscriptLink(paper: ShownPaper) {
  link = paper.details.link else return
  address = safe_href(link) else return

  <a class="button" href={address} target="_blank" rel="noreferrer">
    <Icon name={icons.external_link}/>"Open the manuscript"
  </a>
}
