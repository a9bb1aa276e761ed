// Phrases that several screens use.
import locale
import time

pub fn ticks_unanswered(count: Int) -> Text {
  "{count.with_noun("tick is", "ticks are")} unanswered"
}

// The day that a moment fell on, where the reader is.
pub fn day_of(moment: Moment) -> Text {
  locale.date(locale.local_date(moment) else time.date(moment))
}
