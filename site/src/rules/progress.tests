test "progress reads back from storage as it was saved" (progress: Progress) {
  expect json.decode<Progress>(json.encode(progress)) == progress
}

test "a refused answer changes nothing" (progress: Progress, word: Word) {
  var after = copy progress
  expect after.record_answer(word, each("", " ", "laxmi", "k".repeat(41))) fails _
  expect after == progress
}

test "an answer moves the standings of its word, and is counted" {
  var progress = Progress {}
  review = progress.record_answer(Word.of("मीरा"), "Bhii raa")
  expect review.marking.word.pieces().map(piece => progress.standings.level(piece)) == [1, 1, 4, 4]
  expect (progress.names_read, progress.names_right) == (1, 0)
  expect progress.times_slipped(:lookalike) == 1
  expect progress.last_taken_for.get(:letter(:m)) == "bh"
}
