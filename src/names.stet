// The names of devices, stands and sales. They go in paths and file names, so they're kept plain.

const name_characters = ascii_set_where(c => c is 'a'..='z' | 'A'..='Z' | '0'..='9' | '-' | '_')

// A name as someone typed it.
pub type Name = Text
  where 1 <= it.size <= 64 and it.bytes.all(c => name_characters.has(c)),
    "must be 1 to 64 letters, digits, hyphens or underscores"

// The spelling that a name is stored and shown in, so that North-40 and north-40 are one stand.
pub fn canonical(name: Name) -> Text { name.lower_ascii() }
