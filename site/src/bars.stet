// Bars that show how often something was caught and missed.

// All the bars in a list share a `scale`, which is the count that fills one.
pub view Bar(caught: Int, missed: Int, unreviewed: Int = 0, scale: Int) {
  <span class="bar" aria-hidden="true">
    if missed > 0 {
      <i class="missed" style.width="{percent(missed, scale)}%"></i>
    }
    if caught > 0 {
      <i class="caught" style.width="{percent(caught, scale)}%"></i>
    }
    if unreviewed > 0 { <i style.width="{percent(unreviewed, scale)}%"></i> }
  </span>
}

pub view BarLegend(missed: Str, caught: Str, unreviewed: Str? = none) {
  <p class="legend">
    <span><i class="missed"></i>{missed}</span>
    <span><i class="caught"></i>{caught}</span>
    if unreviewed is some(label) { <span><i></i>{label}</span> }
  </p>
}

// Rounds to the nearest whole number.
pub fn percent(part: Int, whole: Int) -> Int {
  if whole == 0 { 0 } else { (200 * part + whole) / (2 * whole) }
}
