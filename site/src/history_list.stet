// Who did what to a paper, and when.
import locale
import ../../share/weaknesses { Weakness }
import ../../src/paper_history { ShownLine }

pub view History(lines: List<ShownLine>) {
  if lines.is_empty() { return }
  <h2>"History"</h2>
  <ol class="list history">
    for i, line in lines key i {
      <li>
        <div><p>"{line.by_name} {deed(line)}."</p><small>{locale.date_time(line.at)}</small></div>
      </li>
    }
  </ol>
}

fn deed(line: ShownLine) -> Text {
  match line.event {
    :submitted => "submitted the paper"
    :report_entered(added) => "entered the report{kinds_changed(added, [])}"
    :report_changed(added, dropped) => "changed the report{kinds_changed(added, dropped)}"
    :report_removed(dropped) => "removed the report{kinds_changed([], dropped)}"
    :readdressed(_) => "sent {line.invitee_name}'s invitation to another address"
  }
}

fn kinds_changed(added: [Weakness], dropped: [Weakness]) -> Text {
  var parts = List<Text>()
  if not added.is_empty() { parts.push("adding {quoted(added)}") }
  if not dropped.is_empty() { parts.push("dropping {quoted(dropped)}") }
  if parts.is_empty() { "" } else { ", {parts.join(" and ")}" }
}

// Without its quotes, "adding no loss analysis" would say the opposite.
fn quoted(kinds: [Weakness]) -> Text { locale.list(kinds.map(kind => "“{kind.label}”")) }
