// What someone found wrong with a paper, as it's saved and as it's filled in.
import ./weaknesses { Weakness }

pub type Note = Text where it.char_count() <= 1_000, "Keep a note to 1,000 characters."
pub type Remarks = Text where it.char_count() <= 10_000, "Keep the remarks to 10,000 characters."

pub data Finding { key weakness: Weakness, note: Note = "" }

// A colleague's practice review, or the referees' report.
pub data Assessment { findings: List<Finding> = [], remarks: Remarks = "" }

pub fn Assessment.has(self, weakness: Weakness) -> Bool {
  @findings.any(finding => finding.weakness == weakness)
}

pub fn Assessment.finding(self, weakness: Weakness) -> Finding? {
  // The rules and the code share this, so only these claims would notice a mistake in it.
  claim (result is not none) == @findings.any(finding => finding.weakness == weakness)
  claim if result is some(found) { found.weakness == weakness and @findings.has(found) }

  @findings.first_where(finding => finding.weakness == weakness)
}

pub fn Assessment.note_on(self, weakness: Weakness) -> Note { @finding(weakness)?.note else "" }

// Both have to be of the same paper.
pub fn is_catch(review: Assessment, report: Assessment, weakness: Weakness) -> Bool {
  review.has(weakness) and report.has(weakness)
}

// An assessment as a form has it, with a line for every kind of weakness.
pub data Checklist { lines: List<Line>, remarks: Remarks = "" }
pub data Line { key weakness: Weakness, is_ticked: Bool, note: Note = "" }

pub fn Assessment.to_checklist(self) -> Checklist {
  // A form opens with all that was saved, or else its next save would lose the rest.
  claim result.remarks == @remarks and result.lines.map(line => line.weakness) == Weakness.all
  claim every line in result.lines {
    if line.is_ticked {
      @findings.has(Finding { weakness: line.weakness, note: line.note })
    } else {
      line.note == "" and not @findings.any(finding => finding.weakness == line.weakness)
    }
  }

  lines = Weakness.all.map(weakness => Line {
    weakness,
    is_ticked: @has(weakness),
    note: @note_on(weakness),
  })

  Checklist { lines, remarks: @remarks }
}

// A caller can send any lines at all, so this keeps one finding for each kind that's ticked.
pub fn Checklist.to_assessment(self) -> Assessment {
  claim every kind: Weakness {
    result.findings.any(finding => finding.weakness == kind)
      == @lines.any(line => line.weakness == kind and line.is_ticked)
  }

  // Each kind keeps the note that was written beside its tick, and the remarks are kept too.
  claim every finding in result.findings {
    @lines.has(Line { weakness: finding.weakness, is_ticked: true, note: finding.note })
  }

  claim result.remarks == @remarks

  // So the number of findings, which the screens show, is the number of kinds.
  claim result.findings.all_distinct(finding => finding.weakness)

  findings = Weakness.all.filter_map(weakness => {
    ticked = try @lines.first_where(line => line.weakness == weakness and line.is_ticked)
    some(Finding { weakness, note: ticked.note })
  })

  // The findings are in the checklist's order, so no kind comes twice.
  prove findings.strictly_sorted((one, other) => Int(one.weakness) < Int(other.weakness))
  Assessment { findings, remarks: @remarks }
}
