// The names of devices, stands and sales. They go in paths and file names, so they're kept plain.
import error

const name_characters = ascii_set_where(c => c is 'a'..='z' | 'A'..='Z' | '0'..='9' | '-' | '_')

// A name as someone typed it.
pub type Name = Text
  where 1 <= it.size <= 64 and it.bytes.all(c => name_characters.has(c)),
    "must be 1 to 64 letters, digits, hyphens or underscores"

// Reads a name from a path, where a Name that didn't fit would get 404, and gives 400 instead. The
// message is repeated because a `where` can't take it from a constant.
pub fn checked(field: Str, typed: Str) -> Name {
  error.check_field(
    field,
    Name.of(typed),
    "must be 1 to 64 letters, digits, hyphens or underscores",
  )
}

// The spelling that a name is stored and shown in, so that North-40 and north-40 are one stand.
pub fn canonical(name: Name) -> Text { name.lower_ascii() }
