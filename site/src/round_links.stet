// Links to a manuscript's earlier and next rounds.
import icons { Icon }
import ../../src/papers { ShownPaper }
import ../../src/rounds { Round }

pub view RoundLinks(paper: ShownPaper) {
  if paper.earlier is none and paper.next is none { return }
  <p class="rounds">
    if paper.earlier is some(earlier) {
      <a href="/papers/{earlier.id}">
        <Icon name={icons.arrow_left}/>"Earlier: {journal_of(earlier)}"
      </a>
    }
    if paper.next is some(next) {
      <a href="/papers/{next.id}"><Icon name={icons.arrow_right}/>"Next: {journal_of(next)}"</a>
    }
  </p>
}

fn journal_of(round: Round) -> Text {
  if round.journal.is_blank() { "no journal named" } else { round.journal }
}
