import ./spellings { Piece }

test "a dotless i takes up its accent only in the second pass" {
  typed = "\u{131}\u{301}"
  expect as_saved(typed) == "I\u{301}" and in_table(typed) == "I\u{301}"
  expect typed_in_table(typed) == "\u{cd}"
}

// Expects that if a name is accepted, so is the way that it's shown, and that this is shown as is.
fn expect_fit_to_send_back(typed: Str) {
  shown = typed_in_table(AliasName.of(typed) else return)
  expect AliasName.of(shown).map(again => typed_in_table(again)) == shown
}

test "each character in Unicode is shown in a form that can be sent back" {
  set_time_limit(120s)
  for code in 0..0x11_0000 {
    expect_fit_to_send_back("{Char.of(u32(code)) else continue}")
  }
}

test "any mix of letters, accents, spaces and unseen characters can be sent back" (
  pieces: List<Piece>,
) {
  expect_fit_to_send_back(pieces.map(piece => "{piece.char()}").join(""))
}
