// Bars that show how often something was caught and missed.

pub type Part = missed | caught | other

// All the bars in a list share a `scale`, which is the count that fills one.
pub view Bar(missed: Int = 0, caught: Int, other: Int, scale: Int) {
  <span class="bar" aria-hidden="true">
    if missed > 0 {
      <i class="missed" style.width="{percent(missed, scale)}%"></i>
    }
    if caught > 0 {
      <i class="caught" style.width="{percent(caught, scale)}%"></i>
    }
    if other > 0 { <i class="other" style.width="{percent(other, scale)}%"></i> }
  </span>
}

pub view BarLegend(parts: List<(Part, Text)>) {
  <p class="legend">
    for (part, label) in parts key part { <span><i class={part.name}></i>{label}</span> }
  </p>
}

// Rounds to the nearest whole number.
pub fn percent(part: Int, whole: Int) -> Int {
  if whole == 0 { 0 } else { (200 * part + whole) / (2 * whole) }
}
