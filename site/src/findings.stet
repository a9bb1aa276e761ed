// What has been said about one paper, by kind of weakness.
import ../../share/weaknesses { Weakness }
import ../../src/reviews { ShownReview }
import ./layout { PersonName }

pub view Findings(reviews: List<ShownReview>) {
  live ticked = most_ticked_first(reviews).filter(kind => tick_count(reviews, kind) > 0)
  live hidden_count = reviews.count(review => review.assessment is none)

  <h2>"What colleagues found"</h2>
  if reviews.is_empty() {
    <p class="empty">"There are no practice reviews."</p>
  } else if @hidden_count == 0 and @ticked.is_empty() {
    <p class="empty">"Nothing on the checklist was ticked."</p>
  }
  <Points kinds={@ticked} reviews={reviews}/>
  if @hidden_count > 0 {
    <p class="empty">
      "{@hidden_count.with_noun("review is", "reviews are")} sealed until the paper is submitted, so that each catch is a colleague's own."
    </p>
  }
  <Remarks reviews={reviews}/>
}

fn tick_count(reviews: [ShownReview], kind: Weakness) -> Int {
  reviews.count(review => review.assessment?.has(kind) == true)
}

fn most_ticked_first(reviews: [ShownReview]) -> List<Weakness> {
  Weakness.all.sorted_by(kind => -tick_count(reviews, kind))
}

view Points(kinds: List<Weakness>, reviews: List<ShownReview>) {
  if kinds.is_empty() { return }
  <ul class="points">
    for kind in kinds key kind {
      <li>
        <h3>{kind.label}</h3>
        for review in reviews key review.reviewer.id {
          assessment = review.assessment else continue
          if assessment.has(kind) { <Comment name={review.reviewer.name} text={assessment.note_on(kind)}/> }
        }
      </li>
    }
  </ul>
}

view Remarks(reviews: List<ShownReview>) {
  live remarked = reviews.filter(review => review.assessment?.remarks.is_blank() == false)

  if @remarked.is_empty() { return }
  <h2>"Other remarks"</h2>
  <div class="remarks">
    for review in @remarked key review.reviewer.id {
      <Comment name={review.reviewer.name} text={review.assessment?.remarks else ""}/>
    }
  </div>
}

view Comment(name: Str, text: Str) {
  <div class="comment">
    <PersonName name={name}/>
    if not text.is_blank() { <p class="prose">{text}</p> }
  </div>
}
