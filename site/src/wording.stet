// Phrases that several screens use.
import locale
import time

pub fn catches_from(catches: Int, ticks: Int, headed_off: Int) -> Text {
  also = if headed_off == 0 { "" } else { ", {headed_off} headed off" }
  "{catches.with_noun("catch", "catches")} from {ticks.with_noun("tick", "ticks")}{also}"
}

pub fn ticks_unanswered(count: Int) -> Text {
  "{count.with_noun("tick is", "ticks are")} unanswered"
}

// The day that a moment fell on, where the reader is.
pub fn day_of(moment: Moment) -> Text {
  locale.date(locale.local_date(moment) else time.date(moment))
}
