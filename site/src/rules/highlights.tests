import ./helpers { FewLetters, ShortWord, marked, marked_letters }

fn lit(word: Str, answer: Str) -> List<Text> {
  light_misread(marked(word, answer)).filter(span => span.is_lit).map(span => span.syllable.text())
}

test "a misread vowel sign is lit with its whole cluster, and the other way round" {
  expect lit("बस्ति", "bastaa") == ["स्ति"]
  expect lit("प्रिया", "piyaa") == ["प्रि"]
}

test "an early i lights the syllable that it belongs to" {
  expect lit("कविता", "kivataa") == ["वि"]
}

test "an imagined consonant lights the syllable that it touches" {
  expect lit("ताल", "traal") == ["ता"]
}

test "nothing is lit unless a piece was misread" {
  expect lit("कमला", each("kamalaa", "kamlaa")).is_empty()
}

test "where a piece comes up twice, only the syllable that it was misread in is lit" {
  expect lit("कीमाके", "kiimaaphe") == ["के"]
  expect lit("कीमाके", "phiimaake") == ["की"]
}

test "a piece's own highlight is only on syllables that have it" (
  word: ShortWord,
  answer: FewLetters,
) {
  marking = marked_letters(word, answer)
  for piece in word.pieces() {
    spans = light_piece(marking, piece).filter(span => span.is_lit)
    expect spans.all(span => span.syllable.has(piece))
    expect spans.is_empty() == not marking.is_misread(piece)
  }
}
