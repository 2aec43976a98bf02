// The rules for a species: what may be sent as one, and how it's spelled.
//
// There are two spellings. An upload's species is kept `as_saved`, and that's shown `in_table`.
// Resends depend on the first and closed sales on both, so neither may change (NOTES.md, 3 and 11).
import error
import unicode

// A species is blank if there's nothing in it that can be seen. A new upload or an alias can't have
// one, but a resend can, since the first release refused only those that were all spaces.
pub fn is_blank(text: Str) -> Bool { text.chars.all(c => c.is_space() or is_unseen(c)) }

// What any release has accepted in an upload. Every resend has to get past this, so it can't be
// made stricter. `intake.receive` refuses the other blanks, once it has ruled out a resend.
pub type Species = Text
  where it.char_count() <= 60 and not unicode.trim(it).is_empty(), "must be 1 to 60 characters"

// A code or a species in a new list of aliases. The office edits its list by sending it back, so a
// name has to fit as it's shown too. Capitals can be longer, as SS is for ß.
pub type AliasName = Species
  where not is_blank(it), "must be 1 to 60 characters",
    typed_in_table(it).char_count() <= 60, "must be 1 to 60 characters as it's shown, in capitals"

// The refusal of a blank species in a new upload. Every kind of blank gets the same words, which
// are repeated here because a `where` can't take its message from a constant.
pub fn blank_error(field: Str) -> error.Error {
  error.with_field(error.bad_request("must be 1 to 60 characters"), field)
}

// Makes "df" and "DF " one species. Species codes are written in capitals.
pub fn as_saved(typed: Str) -> Text { unicode.upper(unicode.name_key(typed)) }

// Gives one name to the saved species that read the same, so that they share their rows.
pub fn in_table(saved: Str) -> Text { as_saved(as_seen(saved)) }

// The name that a table would give a tree that was uploaded as `typed`. An alias is spelled this
// way so that it meets its trees. It takes both steps, because a second pass can change a name: a
// dotless i and its accent become I and that accent in the first, and one letter, Í, in the second.
pub fn typed_in_table(typed: Str) -> Text { in_table(as_saved(typed)) }

// Returns the words of `text` with one space between them, and without what can't be seen.
fn as_seen(text: Str) -> Text {
  var seen = ""
  for c in text.chars {
    if not is_unseen(c) { seen.push_char(c) }
  }

  unicode.words(seen).join(" ")
}

fn is_unseen(c: Char) -> Bool {
  unicode.is_default_ignorable(c) or (unicode.category(c) is :control and not c.is_space())
}
