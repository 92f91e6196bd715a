test "the longest spelling is read first" {
  expect read_answer("chhaayaa") == [:chh, :aa, :y, :aa]
  expect read_answer("pa.thaan") == [:p, :a, :dot_th, :aa, :n]
}

test "capitals, spaces, hyphens and the common other spellings are all accepted" {
  expect read_answer(" Dee-pa K ") == [:d, :ii, :p, :a, :k]
  expect read_answer("Foolwa") == [:ph, :uu, :l, :v, :a]
}

test "every letter's spelling reads back as that letter" (letter: Letter) {
  expect read_answer(letter.spelling) == [letter]
}

test "what the key doesn't have is refused, and named" {
  expect read_answer("laxmi") fails Refusal.not_in_key('x')
  expect read_answer("ra.m") fails Refusal.not_in_key('.')
  expect read_answer("कमल") fails Refusal.not_in_key('क')
  expect read_answer(" - ") fails Refusal.empty
  expect read_answer("k".repeat(40)).size == 40
  expect read_answer("k".repeat(41)) fails Refusal.too_long
}

test "any text is read or refused" (text: Text) {
  letters = read_answer(text) catch _ { return }
  expect not letters.is_empty()
}
