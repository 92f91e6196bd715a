test "a word breaks into consonants, vowel signs and clusters" {
  word = Word.of("प्रियंका")
  expect word.syllables.map(syllable => syllable.text()) == ["प्रि", "यं", "का"]
  expect word.pieces()
    == [:cluster(:pr), :sign(:i), :letter(:y), :nasal_dot, :letter(:k), :sign(:aa)]
}

test "a word is spelled letter for letter, without its unspoken final vowel" {
  expect Word.of("कमल").spelling() == "kamal"
  expect Word.of("कमला").spelling() == "kamalaa"
  expect Word.of("अनंत").spelling() == "anant"
  expect Word.of("पटेल").spelling() == "pa.tel"
  expect Word.of("शर्मा").spelling() == "sharmaa"
  expect Word.of("मित्र").spelling() == "mitr"
  expect Word.of("अ").spelling() == "a"
}

test "any two to four consonants make one cluster" {
  for text in ["क्क", "ग्य", "र्ज", "क्ष्म", "ष्ट्र", "न्द्र", "फ़्फ़", "र्त्स्न", "ज्ञ्य", "र्ज्ज्ञ"] {
    expect Word.of(text).pieces() is [:other_cluster(_)] and Word.of(text).text() == text
  }
}

test "text that isn't made of whole pieces is refused, with its flaw" {
  (text, flaw): (Str, Flaw) = each(
    ("ि", :misplaced_sign('ि')),
    ("िक", :misplaced_sign('ि')),
    ("अि", :misplaced_sign('ि')),
    ("काी", :misplaced_sign('ी')),
    ("कंा", :misplaced_sign('ा')),
    ("कंँ", :misplaced_sign('\u{0901}')),
    ("क्ा", :misplaced_sign('ा')),
    ("क्अ", :misplaced_sign(virama)),
    ("अ्क", :misplaced_sign(virama)),
    ("स़", :misplaced_sign(dot_below)),
    ("क्", :final_virama),
    ("ka", :not_in_key('k')),
    ("ञ", :not_in_key('ञ')),
    ("ज़्ञ", :not_in_key('ञ')),
    ("र्त्स्न्य", :long_cluster),
    ("र्ज्ज्ञ्य", :long_cluster),
  )
  expect Word.read(text) fails flaw
}

test "a word's text reads back as the same word" (word: Word) {
  expect Word.read(word.text()) == word
}
