// How far a paper has come.
import locale
import time
import ../../src/papers { ShownPaper, Stage }

pub table stage_label(stage: Stage) -> Str {
  :draft     => "Practice review"
  :submitted => "With the journal"
}

pub view StageBadge(stage: Stage) {
  <span class="badge" class.primary={stage is :draft}>{stage_label(stage)}</span>
}

// `children` has the buttons for what comes next.
pub view Progress(paper: ShownPaper, children: view()) {
  <div class="card progress">
    <ol aria-label="Stages">
      for stage in Stage.all key stage {
        <li
          class.done={Int(stage) < Int(paper.stage)}
          aria-current={if stage == paper.stage { "step" }}
        >
          <b>{stage_label(stage)}</b>
          <small>{note_on(paper, stage)}</small>
        </li>
      }
    </ol>
    <div class="row">children()</div>
  </div>
}

fn note_on(paper: ShownPaper, stage: Stage) -> Text {
  match stage {
    :draft => if paper.stage is :draft { "Open to colleagues" } else { "Reviews locked" }
    :submitted => if paper.submitted_at is some(at) { "Submitted {day_of(at)}" } else { "Not yet" }
  }
}

// The day that a moment fell on, where the reader is.
pub fn day_of(moment: Moment) -> Text {
  locale.date(locale.local_date(moment) else time.date(moment))
}
