// The checklist's fields, which a practice review and the referees' report both use.
import editing { Draft }
import ../../share/assessment { Checklist, Line }
import ../../share/weaknesses { Area, Weakness }

// `below` draws whatever goes at the foot of a kind's box.
pub view ChecklistFields(
  edit draft: Draft<Checklist>,
  note_prompt: Str,
  remarks_label: Str,
  often_missed: List<Weakness> = [],
  below: view(Weakness) = view(_) {},
) {
  <div class="areas">
    for area in Area.all key area {
      <fieldset>
        <legend>{area.label}</legend>
        for i, line in @draft.lines key i {
          weakness = line.weakness.value() else continue
          if weakness.area == area {
            <LineFields
              line={edit @draft.lines[i]}
              weakness={weakness}
              note_prompt={note_prompt}
              is_often_missed={often_missed.has(weakness)}
            >
              below(weakness)
            </LineFields>
          }
        }
      </fieldset>
    }
  </div>
  <div>
    <label>{remarks_label} <textarea rows="4" value={edit @draft.remarks}></textarea></label>
  </div>
}

view LineFields(
  edit line: Draft<Line>,
  weakness: Weakness,
  note_prompt: Str,
  is_often_missed: Bool,
  children: view(),
) {
  live is_ticked = @line.is_ticked.value() == true

  <div class="line" class.ticked={@is_ticked}>
    <label>
      <input type="checkbox" aria-label={weakness.label} checked={edit @line.is_ticked}/>
      <span><b>{weakness.label}</b><small>{weakness.hint}</small></span>
      if is_often_missed { <em class="badge danger">"Often missed"</em> }
    </label>
    // A note that's too long stops the form, ticked or not, so it has to stay in sight.
    if @is_ticked or @line.note.value() is none {
      <textarea
        rows="1"
        aria-label="Note on {weakness.label}"
        placeholder={note_prompt}
        value={edit @line.note}
      ></textarea>
    }
    children()
  </div>
}

pub view TickCount(draft: Draft<Checklist>) {
  live count = draft.lines.count(line => line.is_ticked.value() == true)

  <output>"{@count.with_noun("weakness", "weaknesses")} ticked"</output>
}
