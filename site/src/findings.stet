// What has been said about one paper, by kind of weakness.
import icons { Icon }
import ../../share/assessment { Assessment, Finding }
import ../../share/weaknesses { Weakness }
import ../../src/answers { Tick }
import ../../src/papers { ShownPaper }
import ../../src/reviews { ShownReview }
import ./answer_form { AnswerControls, AnswerLine }
import ./layout { PersonName }
import ./ticks { answer_to, heads_off, most_ticked_first, tick_count, unanswered_count }
import ./wording { ticks_unanswered }

// The practice reviews, before there's a report to compare them with.
pub view Findings(paper: ShownPaper, reviews: List<ShownReview>) {
  var hides_answered = false
  live may_answer = paper.allowed.has(:answer)
  live unanswered = if @may_answer { unanswered_count(reviews) } else { 0 }
  live ticked = most_ticked_first(reviews).filter(kind => tick_count(reviews, kind) > 0)
  live hidden_count = reviews.count(review => review.assessment is none)

  <h2>"What colleagues found"</h2>
  if reviews.is_empty() {
    <p class="empty">"There are no practice reviews."</p>
  } else if @hidden_count == 0 and @ticked.is_empty() {
    <p class="empty">"Nothing on the checklist was ticked."</p>
  }
  if @unanswered > 0 {
    <div class="row unanswered-count">
      <b role="status">{ticks_unanswered(@unanswered)}</b>
      <label>
        <input type="checkbox" role="switch" checked={edit @hides_answered}/>"Only the unanswered"
      </label>
    </div>
  }
  <Points
    class.only-unanswered={@hides_answered and @unanswered > 0}
    kinds={@ticked}
    reviews={reviews}
    answerable_id={if @may_answer { paper.id } else { none }}
  />
  if @hidden_count > 0 {
    <p class="empty">
      "{@hidden_count.with_noun("review is", "reviews are")} sealed until the paper is submitted, so that each catch is a colleague's own."
    </p>
  }
  <Remarks reviews={reviews}/>
}

pub view Comparison(reviews: List<ShownReview>, report: Assessment) {
  live raised = most_ticked_first(reviews).filter(kind => report.has(kind))
  live caught = @raised.filter(kind => tick_count(reviews, kind) > 0)
  live missed = @raised.filter(kind => not @caught.has(kind))
  live not_raised = most_ticked_first(reviews)
    .filter(kind => not report.has(kind) and tick_count(reviews, kind) > 0)
  live headed_off = @not_raised.filter(kind => reviews.any(it => heads_off(it, report, kind)))
  live extra = @not_raised.filter(kind => not @headed_off.has(kind))

  <h2>{headline(@raised.size, @caught.size, reviews.size)}</h2>
  if not @caught.is_empty() {
    <p class="verdict caught"><Icon name={icons.sun}/>"Caught in practice"</p>
    <Points class="caught" kinds={@caught} reviews={reviews} report={report}/>
  }
  if not @missed.is_empty() {
    <p class="verdict missed">
      <Icon name={icons.eye_off}/>
      if reviews.is_empty() { "Raised by the referees" } else { "Missed by everyone" }
    </p>
    <Points class="missed" kinds={@missed} reviews={reviews} report={report}/>
  }
  if not @headed_off.is_empty() {
    <p class="verdict headed-off"><Icon name={icons.shield_check}/>"Headed off"</p>
    <Points class="headed-off" kinds={@headed_off} reviews={reviews}/>
  }
  if not @extra.is_empty() {
    <p class="verdict">
      <Icon name={icons.circle_dashed}/>"Ticked, but not raised by the referees"
    </p>
    <Points class="extra" kinds={@extra} reviews={reviews}/>
  }
  <Remarks reviews={reviews} from_referees={report.remarks}/>
}

fn headline(raised: Int, caught: Int, review_count: Int) -> Text {
  if raised == 0 { return "The referees raised nothing on the checklist" }
  if review_count == 0 { return "This paper had no practice review" }
  "We foresaw {caught} of the {raised.with_noun("weakness", "weaknesses")} raised"
}

// `answerable_id` is the paper's id, if the user may answer its ticks.
view Points(
  kinds: List<Weakness>,
  reviews: List<ShownReview>,
  report: Assessment = Assessment {},
  answerable_id: Text? = none,
  ...ul,
) {
  if kinds.is_empty() { return }
  <ul class="points" ...>
    for kind in kinds key kind {
      <li>
        <h3>{kind.label}</h3>
        <div class="comments">
          if not report.note_on(kind).is_blank() { <RefereeQuote text={report.note_on(kind)}/> }
          for review in reviews key review.reviewer.id {
            finding = review.assessment?.finding(kind) else continue
            <TickComment review={review} finding={finding} answerable_id={answerable_id}/>
          }
        </div>
      </li>
    }
  </ul>
}

view TickComment(review: ShownReview, finding: Finding, answerable_id: Text?) {
  live shown = answer_to(review.answers, finding.weakness)

  <div class="comment tick" class.unanswered={answerable_id is not none and @shown is none}>
    <PersonName name={review.reviewer.name}/>
    if not finding.note.is_blank() { <p class="prose">{finding.note}</p> }
    if @shown is some(shown) { <AnswerLine shown={shown}/> }
    if answerable_id is some(paper_id) {
      <AnswerControls
        tick={Tick { paper_id, reviewer_id: review.reviewer.id, finding, answer: @shown?.answer }}
        reviewer_name={review.reviewer.name}
      />
    }
  </div>
}

view Remarks(reviews: List<ShownReview>, from_referees: Str = "") {
  live remarked = reviews.filter(review => review.assessment?.remarks.is_blank() == false)

  if @remarked.is_empty() and from_referees.is_blank() { return }
  <h2>"Other remarks"</h2>
  <div class="remarks comments">
    if not from_referees.is_blank() { <RefereeQuote text={from_referees}/> }
    for review in @remarked key review.reviewer.id {
      <Comment name={review.reviewer.name} text={review.assessment?.remarks else ""}/>
    }
  </div>
}

view Comment(name: Str, text: Str) {
  <div class="comment">
    <PersonName name={name}/>
    if not text.is_blank() { <p class="prose">{text}</p> }
  </div>
}

view RefereeQuote(text: Str) { <p class="prose referee"><b>"Referees: "</b>{text}</p> }
