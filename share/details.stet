// What's entered about a paper. A form shows the message that follows each `where`.
import time

pub type Title = Text
  where not it.is_blank() and it.char_count() <= 300, "Enter a title of up to 300 characters."

pub type Journal = Text where it.char_count() <= 100, "Keep the journal's name to 100 characters."
pub type Summary = Text where it.char_count() <= 4_000, "Keep the abstract to 4,000 characters."

pub type Link = Text where is_link(it), "Enter an address that begins with https://."

pub type AuthorIds = List<Text>
  where 1 <= it.size <= 50 and has_no_repeats(it), "Choose from 1 to 50 different authors."

pub data Details {
  title: Title,
  author_ids: AuthorIds,
  journal: Journal = "",
  summary: Summary = "",
  link: Link? = none,
  reviews_due: time.Date? = none,
}

fn is_link(text: Str) -> Bool {
  text.size <= 2_000 and (text.starts_with("https://") or text.starts_with("http://"))
}

fn has_no_repeats(ids: [Text]) -> Bool { Set.of(ids).size == ids.size }
