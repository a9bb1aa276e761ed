// How far a paper has come.
import ../../src/papers { ShownPaper, Stage }
import ./wording { day_of }

pub table stage_label(stage: Stage) -> Str {
  :draft     => "Practice review"
  :submitted => "With the journal"
  :reported  => "Refereed"
}

pub view StageBadge(stage: Stage) {
  <span class="badge" class.primary={stage is :draft} class.success={stage is :reported}>
    {stage_label(stage)}
  </span>
}

// `children` has the buttons for what comes next.
pub view Progress(paper: ShownPaper, reported_at: Moment?, children: view()) {
  <div class="card progress">
    <ol aria-label="Stages">
      for stage in Stage.all key stage {
        <li
          class.done={Int(stage) < Int(paper.stage)}
          aria-current={if stage == paper.stage { "step" }}
        >
          <b>{stage_label(stage)}</b>
          <small>{note_on(paper, reported_at, stage)}</small>
        </li>
      }
    </ol>
    <div class="row">children()</div>
  </div>
}

fn note_on(paper: ShownPaper, reported_at: Moment?, stage: Stage) -> Text {
  match stage {
    :draft => if paper.stage is :draft { "Open to colleagues" } else { "Reviews locked" }
    :submitted => if paper.submitted_at is some(at) { "Submitted {day_of(at)}" } else { "Not yet" }
    :reported => if reported_at is some(at) { "Entered {day_of(at)}" } else { "Not yet" }
  }
}
