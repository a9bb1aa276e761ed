// What has been said about one paper, by kind of weakness.
import icons { Icon }
import ../../share/assessment { Assessment }
import ../../share/weaknesses { Weakness }
import ../../src/reviews { ShownReview }
import ./layout { PersonName }

// The practice reviews, before there's a report to compare them with.
pub view Findings(reviews: List<ShownReview>) {
  live ticked = most_ticked_first(reviews).filter(kind => tick_count(reviews, kind) > 0)
  live hidden_count = reviews.count(review => review.assessment is none)

  <h2>"What colleagues found"</h2>
  if reviews.is_empty() {
    <p class="empty">"There are no practice reviews."</p>
  } else if @hidden_count == 0 and @ticked.is_empty() {
    <p class="empty">"Nothing on the checklist was ticked."</p>
  }
  <Points kinds={@ticked} reviews={reviews}/>
  if @hidden_count > 0 {
    <p class="empty">
      "{@hidden_count.with_noun("review is", "reviews are")} sealed until the paper is submitted, so that each catch is a colleague's own."
    </p>
  }
  <Remarks reviews={reviews}/>
}

pub view Comparison(reviews: List<ShownReview>, report: Assessment) {
  live raised = most_ticked_first(reviews).filter(kind => report.has(kind))
  live caught = @raised.filter(kind => tick_count(reviews, kind) > 0)
  live missed = @raised.filter(kind => not @caught.has(kind))
  live extra = most_ticked_first(reviews)
    .filter(kind => not report.has(kind) and tick_count(reviews, kind) > 0)

  <h2>{headline(@raised.size, @caught.size, reviews.size)}</h2>
  if not @caught.is_empty() {
    <p class="verdict caught"><Icon name={icons.sun}/>"Caught in practice"</p>
    <Points class="caught" kinds={@caught} reviews={reviews} report={report}/>
  }
  if not @missed.is_empty() {
    <p class="verdict missed">
      <Icon name={icons.eye_off}/>
      if reviews.is_empty() { "Raised by the referees" } else { "Missed by everyone" }
    </p>
    <Points class="missed" kinds={@missed} reviews={reviews} report={report}/>
  }
  if not @extra.is_empty() {
    <p class="verdict">
      <Icon name={icons.circle_dashed}/>"Ticked, but not raised by the referees"
    </p>
    <Points class="extra" kinds={@extra} reviews={reviews}/>
  }
  <Remarks reviews={reviews} from_referees={report.remarks}/>
}

fn headline(raised: Int, caught: Int, review_count: Int) -> Text {
  if raised == 0 { return "The referees raised nothing on the checklist" }
  if review_count == 0 { return "This paper had no practice review" }
  "We foresaw {caught} of the {raised.with_noun("weakness", "weaknesses")} raised"
}

fn tick_count(reviews: [ShownReview], kind: Weakness) -> Int {
  reviews.count(review => review.assessment?.has(kind) == true)
}

fn most_ticked_first(reviews: [ShownReview]) -> List<Weakness> {
  Weakness.all.sorted_by(kind => -tick_count(reviews, kind))
}

view Points(
  kinds: List<Weakness>,
  reviews: List<ShownReview>,
  report: Assessment = Assessment {},
  ...ul,
) {
  if kinds.is_empty() { return }
  <ul class="points" ...>
    for kind in kinds key kind {
      <li>
        <h3>{kind.label}</h3>
        <div class="comments">
          if not report.note_on(kind).is_blank() { <RefereeQuote text={report.note_on(kind)}/> }
          for review in reviews key review.reviewer.id {
            assessment = review.assessment else continue
            if assessment.has(kind) {
              <Comment name={review.reviewer.name} text={assessment.note_on(kind)}/>
            }
          }
        </div>
      </li>
    }
  </ul>
}

view Remarks(reviews: List<ShownReview>, from_referees: Str = "") {
  live remarked = reviews.filter(review => review.assessment?.remarks.is_blank() == false)

  if @remarked.is_empty() and from_referees.is_blank() { return }
  <h2>"Other remarks"</h2>
  <div class="remarks comments">
    if not from_referees.is_blank() { <RefereeQuote text={from_referees}/> }
    for review in @remarked key review.reviewer.id {
      <Comment name={review.reviewer.name} text={review.assessment?.remarks else ""}/>
    }
  </div>
}

view Comment(name: Str, text: Str) {
  <div class="comment">
    <PersonName name={name}/>
    if not text.is_blank() { <p class="prose">{text}</p> }
  </div>
}

view RefereeQuote(text: Str) { <p class="prose referee"><b>"Referees: "</b>{text}</p> }
