// How a species is spelled where it's saved, and in a stand's table.
import unicode

// A species as a cruiser typed it. Every resend has to get past this, whichever release saved its
// upload, so it can't be made stricter. A rule for new uploads goes in `intake.receive`.
pub type Species = Text
  where it.char_count() <= 60 and not unicode.trim(it).is_empty(), "must be 1 to 60 characters"

// Whether there's nothing in it that can be seen.
pub fn is_blank(text: Str) -> Bool { text.chars.all(c => c.is_space() or is_unseen(c)) }

// The spelling that's saved, so that "df" and "DF " are one species. Species codes are written in
// capitals. A resend is compared with what was saved, so this has to stay as it is.
pub fn canonical(text: Str) -> Text { unicode.upper(unicode.name_key(text)) }

// The name that a saved species has in a table, so that those that read the same share their rows.
pub fn in_table(saved: Str) -> Text { canonical(as_seen(saved)) }

// Returns the words of `text` with one space between them, and without what can't be seen.
fn as_seen(text: Str) -> Text {
  var seen = ""
  for c in text.chars {
    if not is_unseen(c) { seen.push_char(c) }
  }

  unicode.words(seen).join(" ")
}

fn is_unseen(c: Char) -> Bool {
  unicode.is_default_ignorable(c) or (unicode.category(c) is :control and not c.is_space())
}
