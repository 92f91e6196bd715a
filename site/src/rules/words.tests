test "a word breaks into consonants, vowel signs and clusters" {
  word = Word.of("प्रियंका")
  expect word.syllables.map(syllable => syllable.text()) == ["प्रि", "यं", "का"]
  expect word.pieces()
    == [:cluster(:pr), :sign(:i), :letter(:y), :nasal_dot, :letter(:k), :sign(:aa)]
}

test "a word is spelled letter for letter, without its unspoken final vowel" {
  expect Word.of("कमल").spelling() == "kamal"
  expect Word.of("कमला").spelling() == "kamalaa"
  expect Word.of("अनंत").spelling() == "anant"
  expect Word.of("पटेल").spelling() == "pa.tel"
  expect Word.of("शर्मा").spelling() == "sharmaa"
  expect Word.of("मित्र").spelling() == "mitr"
  expect Word.of("अ").spelling() == "a"
}

test "text that isn't made of whole, taught pieces is refused" {
  text = each("ि", "िक", "क्", "अि", "क्क", "ka", "काी")
  expect Word.read(text) is none
}

test "a word's text reads back as the same word" (word: Word) {
  expect Word.read(word.text()) == word
}
