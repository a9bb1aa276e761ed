// What the journal's referees raised, as an author enters it.
import calls { Edit, Seen }
import server/backend { Tx, User }
import ../share/assessment { Assessment, Checklist }
import ../share/weaknesses { Weakness }
import ./access
import ./paper_history
import ./rules
import ./scoring { names }
import ./state { Report, State }

pub data ShownReport { assessment: Assessment, entered_at: Moment }

export query of_paper(user: User, db: State, id: Text) -> ShownReport? {
  // Every member is given the whole of that paper's report.
  claim succeeds == (db.papers.row(id) is not none)
  claim if succeeds {
    result?.assessment == db.reports.row(id)?.assessment
      and result?.entered_at == db.reports.row(id)?.entered_at
  }

  _ = access.paper(db, user, id, :read)
  db.reports.get(id).map(shown)
}

fn shown(report: Report) -> ShownReport {
  ShownReport { assessment: report.assessment, entered_at: report.entered_at }
}

export mutation save(
  user: User,
  edit db: State,
  edit tx: Tx,
  id: Text,
  change: Edit<Checklist>,
) -> Checklist {
  // It's accepted from any author of a submitted paper, unless their form is out of date.
  spec shown = ((old db).reports.row(id)?.assessment else Assessment {}).to_checklist()
  claim succeeds == (access.allows(old db, user, id, :report) and change.over(shown) succeeds)

  // What they ticked is saved as that paper's report, and no other report changes.
  claim if succeeds {
    db.reports.row(id)?.assessment == change.over(shown).to_assessment()
  }

  claim if succeeds { result == db.reports.row(id)?.assessment.to_checklist() }
  claim db.reports.differs_only_at(old db.reports, id)

  // It adds at most one line, and a true one. The proof of `State.rules` needs to be told so.
  spec key = (id, (old db).history.count_under(id))
  claim identical(db, State { ..old db, reports: db.reports, history: db.history })
  claim db.history.differs_only_at(old db.history, key)
  claim if succeeds and (old db).history.row(key) is none and db.history.row(key) is some(line) {
    line.by_id == tx.user_id
      and line.at == tx.now
      and rules.describes(line.event, (old db).reports.row(id), db.reports.row(id))
  }

  _ = access.paper(db, user, id, :report)
  saved = db.reports.get(id) else Report { assessment: Assessment {}, entered_at: tx.now }
  assessment = change.over(saved.assessment.to_checklist()).to_assessment()
  (added, dropped) = (only_in(assessment, saved.assessment), only_in(saved.assessment, assessment))
  if not db.reports.has(id) {
    paper_history.record(edit db, tx, id, :report_entered(added))
  } else if assessment != saved.assessment {
    paper_history.record(edit db, tx, id, :report_changed(added, dropped))
  }

  db.reports.put(id, Report { ..saved, assessment })
  assessment.to_checklist()
}

// This is for a report that was entered on the wrong paper. The reviews stay locked.
export mutation remove(user: User, edit db: State, edit tx: Tx, id: Text, seen: Seen<ShownReport>) {
  claim if succeeds { db.reports.row(id) is none }
  claim db.reports.differs_only_at(old db.reports, id)

  _ = access.paper(db, user, id, :report)
  saved = db.reports.get(id) else return
  seen.check_unchanged(shown(saved))
  db.reports.remove(id)
  paper_history.record(edit db, tx, id, :report_removed(only_in(saved.assessment, Assessment {})))
}

fn only_in(one: Assessment, other: Assessment) -> List<Weakness> {
  claim every kind: Weakness {
    result.has(kind) == (names(one, kind) and not names(other, kind))
  }

  Weakness.all.filter(kind => one.has(kind) and not other.has(kind))
}
