// The checklist drawn as a solar panel, with a cell for each kind of weakness and a row for each
// area. A cell is lit once that kind has been caught.
import ../../share/weaknesses { Weakness }

pub view SmallPanel(caught: List<Weakness>) {
  <span
    class="panel small"
    role="img"
    aria-label="{caught.size} of {Weakness.all.size} kinds caught"
  >
    for kind in Weakness.all key kind {
      <i class.lit={caught.has(kind)} data-tip={kind.label}></i>
    }
  </span>
}
