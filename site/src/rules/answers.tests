import ./pieces { all_pieces, spell }

test "the longest spelling is read first" {
  expect read_answer("chhaayaa") == [:chh, :aa, :y, :aa]
  expect read_answer("pa.thaan") == [:p, :a, :dot_th, :aa, :n]
}

test "capitals, spaces, hyphens and the common other spellings are all accepted" {
  expect read_answer(" Dee-pa K ") == [:d, :ii, :p, :a, :k]
  expect read_answer("Foolwa") == [:ph, :uu, :l, :v, :a]
}

test "a space or a hyphen inside a letter's spelling doesn't split the letter" {
  gap = each(" ", "-", "\t", "\u{a0}", "\u{202f}", "\u{3000}", "\u{200b}", "\u{200c}", "\u{feff}")
  expect read_answer("b{gap}ha{gap}arat") == [:bh, :aa, :r, :a, :t]
  expect read_answer("{gap}pa.{gap}tel{gap}") == [:p, :a, :dot_t, :e, :l]
  expect read_answer(gap) fails Refusal.empty
}

test "spaces don't count toward the longest answer" {
  expect read_answer("kamal{" ".repeat(each(40, 10_000))}") == [:k, :a, :m, :a, :l]
  expect read_answer("k ".repeat(40)).size == 40
  expect read_answer("k ".repeat(41)) fails Refusal.too_long
}

test "every capital reads as its small letter" {
  spelling = each(spellings).0
  expect read_answer(spelling.upper_ascii()) == read_answer(spelling)
}

test "every letter's spelling reads back as that letter" (letter: Letter) {
  expect read_answer(letter.spelling) == [letter]
}

test "a word's spelling reads back as its letters, wherever two of them meet" {
  base = each(all_pieces.filter(piece => piece.is_base() and not piece.is_vowel_letter()))
  for vowel in Letter.all.filter(letter => letter.is_vowel()) {
    letters = [vowel] + base.letters() + [vowel, :n] + base.letters()
    expect read_answer(spell(letters)) == letters
  }
}

test "what the key doesn't have is refused, and named" {
  expect read_answer("laxmi") fails Refusal.not_in_key('x')
  expect read_answer("ra.m") fails Refusal.not_in_key('.')
  expect read_answer("कमल") fails Refusal.not_in_key('क')
  expect read_answer(" - ") fails Refusal.empty
  expect read_answer("k".repeat(40)).size == 40
  expect read_answer("k".repeat(41)) fails Refusal.too_long
}

test "any text is read or refused" (text: Text) {
  letters = read_answer(text) catch _ { return }
  expect not letters.is_empty()
}
