// How a colleague's ticks turned out, as in "1 catch from 4 ticks, 1 headed off, on 2 papers".

// A line can only break between the spans, so no number is parted from its words.
pub view Tally(catches: Int, ticks: Int, headed_off: Int, paper_count: Int? = none) {
  <span>{catches.with_noun("catch", "catches")}</span>
  " "
  <span>"from {ticks.with_noun("tick", "ticks")}"</span>
  if headed_off > 0 { ", " <span>"{headed_off} headed off"</span> }
  if paper_count is some(count) { ", " <span>"on {count.with_noun("paper", "papers")}"</span> }
}
