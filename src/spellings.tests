// Ways of writing a species that a reader of the table would take for the same one.
import unicode

// Some of these differ only by a space or an accent, which a reader can see.
pub table Kind | shown: Str {
  fir          | "DF"
  plain_maple  | "ERABLE"
  red_oak      | "RED OAK"
  joined_oak   | "REDOAK"
  ash          | "WEISSE ESCHE"
  maple        | "ÉRABLE"
  pine         | "ΠΕΎΚΗ"
}

// A number picks one of Unicode's spaces or unseen characters, or a place in the name.
pub data Spelling {
  kind: Kind,
  is_lower_case: Bool,
  has_loose_accents: Bool,
  margin: List<u8>,
  gap: (u8, List<u8>),
  unseen: List<(u8, u16)>,
} where margin.size <= 3 and gap.1.size <= 3 and unseen.size <= 4

pub fn Spelling.text(self) -> Text {
  var name = Text(@kind.shown)
  if @is_lower_case { name = unicode.lower(name).replace("ss", "ß") }
  if @has_loose_accents { name = unicode.nfd(name) }
  name = spaces(@margin) + name.replace(" ", spaces([@gap.0] + @gap.1)) + spaces(@margin)

  var letters = name.char_list().map(c => "{c}")
  for (place, which) in @unseen {
    letters.insert(
      Int(place) % (letters.size + 1),
      "{unseen_chars[Int(which) % unseen_chars.size]}",
    )
  }

  letters.join("")
}

// A part of any text at all. Most parts are characters that spelling drops, joins or lengthens.
pub type Piece = unseen(u16) | space(u8) | awkward(u8) | other(Char)

// A text is some pieces, each so many times over, and is often near the limit of 60 characters.
pub type Times = Int where 1 <= it <= 61
pub type Pieces = List<(Piece, Times)> where 1 <= it.size <= 4

const awkward_chars: List<Char> = "ßﬃΐǰŉᾷİıe\u{301}\u{307}\u{323}\u{345}\u{958}".char_list()

pub fn text_of(pieces: Pieces) -> Text {
  pieces.map(((piece, times)) => "{piece.char()}".repeat(times)).join("")
}

pub fn Piece.char(self) -> Char {
  match self {
    :unseen(pick) => unseen_chars[Int(pick) % unseen_chars.size]
    :space(pick) => space_chars[Int(pick) % space_chars.size]
    :awkward(pick) => awkward_chars[Int(pick) % awkward_chars.size]
    :other(c) => c
  }
}

fn spaces(picks: [u8]) -> Text {
  picks.map(pick => "{space_chars[Int(pick) % space_chars.size]}").join("")
}

pub const space_chars: List<Char> = chars_in(unicode.property_ranges("White_Space"))

pub const unseen_chars: List<Char> = chars_in(unicode.category_ranges("Cc"))
    .filter(c => not space_chars.has(c))
  + chars_in(unicode.property_ranges("Default_Ignorable_Code_Point"))

fn chars_in(ranges: List<Int>?) -> List<Char> {
  var chars = List<Char>()
  for range in (ranges else panic("Unicode has that property")).chunks(2) {
    for code in range[0]..=range[1] {
      chars.push(Char.of(u32(code)) else panic("it's a character"))
    }
  }

  chars
}
