// The checklist drawn as a solar panel, with a cell for each kind of weakness and a row for each
// area. A cell is lit once that kind has been caught.
import ../../share/weaknesses { Weakness }
import ../../src/foresight { TrackRecord }

pub view SmallPanel(caught: List<Weakness>) {
  <span
    class="panel small"
    role="img"
    aria-label="{caught.size} of {Weakness.all.size} kinds caught"
  >
    for kind in Weakness.all key kind {
      <i class.lit={caught.has(kind)} data-tip={kind.label}></i>
    }
  </span>
}

type Light = first | second | both | gap | not_raised

table light_of(by_first: Bool, by_second: Bool, is_raised: Bool) -> Light {
  true  | true  | _     => :both
  true  | false | _     => :first
  false | true  | _     => :second
  false | false | true  => :gap
  false | false | false => :not_raised
}

// Shows which of a pair has caught each kind, and what they'd leave uncovered.
pub view PairPanel(first: TrackRecord, second: TrackRecord, raised: List<Weakness>) {
  <ul class="panel large" aria-label="What the pair covers">
    for kind in Weakness.all key kind {
      light =
        light_of(first.kinds_caught.has(kind), second.kinds_caught.has(kind), raised.has(kind))
      <li class={light.name} data-tip={kind.hint}>
        <b>{kind.label}</b>
        <small>
          match light {
            :first => "{first.colleague.name}"
            :second => "{second.colleague.name}"
            :both => "Both"
            :gap => "Not covered"
            :not_raised => "Never raised"
          }
        </small>
      </li>
    }
  </ul>
}
