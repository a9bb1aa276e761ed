// Who has reviewed a paper, who has been asked to, and whom the leader might ask.
import icons { Icon }
import widgets/menus { Menu, MenuItem }
import widgets/toasts
import ../../share/assessment { Assessment, is_catch }
import ../../share/weaknesses { Weakness }
import ../../src/papers { ShownPaper }
import ../../src/requests { Lineup, ShownRequest }
import ../../src/reviews { ShownReview }
import ../../src/suggestions { SuggestedPair }
import ./layout { PersonName }
import ./suggestion { PairSuggestion }
import ./tally { Tally }
import ./ticks { heads_off }

pub view Reviewers(
  paper: ShownPaper,
  reviews: List<ShownReview>,
  lineup: Lineup,
  report: Assessment?,
) {
  <div class="stack">
    <h2>"Reviewers"</h2>
    if reviews.is_empty() and lineup.open.is_empty() {
      <p class="muted">
        if paper.stage is :draft { "Nobody has been asked yet." } else { "Nobody reviewed it." }
      </p>
    } else {
      <ul class="list reviewers">
        for review in reviews key review.reviewer.id {
          <li>
            <PersonName name={review.reviewer.name}/>
            <small class="end"><ReviewTally review={review} report={report}/></small>
          </li>
        }
        for request in lineup.open key request.reviewer.id {
          <RequestRow paper={paper} request={request}/>
        }
      </ul>
    }
    if not lineup.askable.is_empty() {
      <Menu>
        view label() { <Icon name={icons.user_plus}/>"Ask a colleague" }
        for colleague in lineup.askable {
          <MenuItem on.click={await Server.requests.ask(paper.id, [colleague.id])}>
            {colleague.name}
          </MenuItem>
        }
      </Menu>
    }
  </div>
}

view ReviewTally(review: ShownReview, report: Assessment?) {
  match (review.assessment, report) {
    (none, _) => "Sealed"
    (some(ticked), none) => "{ticked.findings.size} ticked"
    (some(ticked), some(raised)) => <Tally
      catches={Weakness.all.count(kind => is_catch(ticked, raised, kind))}
      ticks={ticked.findings.size}
      headed_off={Weakness.all.count(kind => heads_off(review, raised, kind))}
    />
  }
}

view RequestRow(paper: ShownPaper, request: ShownRequest) {
  <li>
    <PersonName name={request.reviewer.name}/>
    <small class="end">
      if request.is_declined { "Declined" } else { "Asked" }
    </small>
    if paper.allowed.has(:ask) {
      <button
        class="ghost icon small"
        aria-label="Take {request.reviewer.name} off the list"
        on.click={await Server.requests.cancel(paper.id, request.reviewer.id)}
      >
        <Icon name={icons.x}/>
      </button>
    }
  </li>
}

// This folds away once two reviewers are lined up, to leave room for what they find.
pub view SuggestedReviewers(id: Text, lineup: Lineup) {
  live suggestion = Server.suggestions.for_paper(id)
  var is_unfolded = false

  if lineup.lined_up >= 2 and not @is_unfolded {
    <p><button class="link" on.click={@is_unfolded = true}>"Show the suggested pair"</button></p>
  } else if @suggestion is some(suggestion) {
    <PairSuggestion suggestion={suggestion}>
      view buttons(pair) { <AskButton id={id} pair={pair} lineup={lineup}/> }
    </PairSuggestion>
  }
}

view AskButton(id: Text, pair: SuggestedPair, lineup: Lineup) {
  live unasked = [pair.first.colleague, pair.second.colleague].filter(it => lineup.askable.has(it))
  live names = @unasked.map(it => it.name).join(" and ")

  if @unasked.is_empty() {
    <span class="status success">"Both are lined up"</span>
  } else {
    <button
      class="primary"
      on.click={
        notice = "You've asked {@names}."
        await Server.requests.ask(id, @unasked.map(it => it.id))
        toasts.show(notice, kind: :success)
      }
    >
      "Ask {@names}"
    </button>
  }
}
