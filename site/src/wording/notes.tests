import ../rules/helpers { FewLetters, ShortWord, marked, marked_letters }
import ../rules/progress { Progress }
import ../rules/words { Word }

fn only_note(word: Str, answer: Str) -> Note {
  [note] = notes_for(marked(word, answer)) else panic("there should be one note")
  note
}

fn figures_in(note: Note) -> List<Text> {
  note.figures.map(figure => "{figure.syllable.text()} {figure.caption}")
}

test "a right answer has no notes" { expect notes_for(marked("प्रिया", "priyaa")).is_empty() }

test "lookalikes are set side by side, once however often they were confused" {
  note = only_note("धाधा", "ghaaghaa")
  expect note.title == "Lookalike letters" and figures_in(note) == ["ध dh", "घ gh"]
  expect note.figures.map(figure => figure.ring) == [(40, 6), (34, 6)]
}

test "a lookalike's note says which letter the name has, and shows that first" (pair: Lookalike) {
  (shown, typed) = each((pair.one, pair.other), (pair.other, pair.one))
  if (shown, typed) == (:ph, :f) { return }  // That's a right answer.

  note = only_note(
    "{Syllable { base: :letter(shown) }.text()}ल",
    "{typed.spelling}{if typed.is_vowel() { "" } else { "a" }}l",
  )
  expect note.text
    == "The name has “{shown.spelling}” where you typed “{typed.spelling}”. {pair.tell}"
  expect note.figures.map(figure => figure.caption) == [shown.spelling, typed.spelling]
}

test "a dotted letter that's taken for its plain one has its dot pointed out" {
  note = only_note("चोपड़ा", "chopa.daa")
  expect note.title == "Lookalike letters" and figures_in(note) == ["ड़ .r", "ड .d"]
  expect note.text.ends_with("In .r the same shape has a dot under it.")
}

test "in a cluster that has both lookalikes, the one that was misread is shown first" {
  expect figures_in(only_note("शान्ता", "shaattaa")) == ["न n", "त t"]
  expect figures_in(only_note("शान्ता", "shaannaa")) == ["त t", "न n"]
}

test "a lookalike that was typed as f is captioned both ways" {
  expect figures_in(only_note("कमल", "famal")) == ["क k", "फ f or ph"]
}

test "an early i is shown on its cluster" {
  note = only_note("कप्रिया", "kiprayaa")
  expect note.title == "Drawn before, read after" and figures_in(note) == ["प्रि pri"]
  expect note.text.ends_with("Read it afterward: “pri”.")
}

test "a missed cluster is shown beside its letters" {
  note = only_note("शर्मा", "shamaa")
  expect figures_in(note) == ["र्मा rm", "र r", "म m"]
  expect note.text.starts_with("You missed the “r” in the cluster “rm”. The hook above")
  expect only_note("दिल्ली", "dilii").text.starts_with("You missed one “l” in the cluster “ll”.")
}

test "a cluster that isn't taught is explained as one, by the way that it's drawn" {
  note = only_note("राष्ट्र", "raa.t")
  expect note.title == "A missed cluster"
    and figures_in(note) == ["ष्ट्र .sh.tr", "ष .sh", "ट .t", "र r"]
  expect note.text
    == "You missed the “.sh” and “r” in the cluster “.sh.tr”. It joins “.sh”, “.t” and “r”, with no vowel between. An “r” that follows a letter slants from its foot."
  expect only_note("अर्जुन", "ajun").text.ends_with("an “r”, which is read first.")
  expect only_note("हुड्डा", "hu.daa").text.ends_with("takes away its “a”.")
}

test "a wrong sign is shown beside the one that was typed" {
  expect figures_in(only_note("मोर", "maur")) == ["मो o", "मौ au"]
}

test "a forgotten dot is pointed out" {
  note = only_note("पटेल", "patel")
  expect note.text.ends_with("Type the dot too.") and figures_in(note) == ["टे .t", "त t"]
}

test "an imagined sign is told apart from what the name has" {
  note = only_note("कमल", "kamalaa")
  expect note.title == "Seeing what isn't there" and figures_in(note) == ["ल la"]
  expect note.text
    == "The name has “la” where you typed “laa”. This “l” has no vowel sign, so its vowel is a plain “a”."
}

test "an imagined consonant is told apart from what the name has" {
  expect only_note("ताल", "traal").text
    == "The name has “t” where you typed “tr”. There's no extra consonant there."
  expect only_note("अनिल", "pranil").text.starts_with("The name has “a” where you typed “pra”.")
  expect only_note("कमल", "kromal").text.starts_with("The name has “ka” where you typed “kro”.")
}

test "a letter that's taken for another, and given a sign too, has a note for each" {
  expect notes_for(marked("धन", "ghon")).map(note => note.title)
    == ["Lookalike letters", "Seeing what isn't there"]
}

test "an answer that's nearly right is told why" {
  expect only_note("कमला", "kamlaa").text.starts_with("This “m” isn't joined to the next letter")
  expect only_note("कमला", "kamalaaji").text
    == "Nothing in the name spells “ji” where you typed it."
}

test "every answer that isn't right has a note" (word: ShortWord, answer: FewLetters) {
  marking = marked_letters(word, answer)
  expect notes_for(marking).is_empty() == (marking.outcome() == :right)
}

// Whether `text` has the characters of `part` in order, perhaps with others between them.
fn is_within(part: Str, text: Str) -> Bool {
  var found = 0
  for key in text.bytes {
    if part.bytes.get(found) == key { found += 1 }
  }

  found == part.size
}

// Checks all that's said to have been typed: under the pieces, in the notes and in Progress.
fn expect_quoted_truly(word: Word, answer: Str) {
  // These may be shown as "ii" and "uu".
  if answer.contains("ee") or answer.contains("oo") { return }

  var progress = Progress {}
  marking = progress.record_answer(word, answer, :drill).marking catch _ { return }
  shown =
    spell(marking.marks.flat_map(mark => mark.fill.strays + mark.fill.typed) + marking.left_over)
  expect shown.trim_suffix("a") == answer.trim_suffix("a")

  var quotes = progress.last_taken_for.values()
  for note in notes_for(marking) {
    for opening in ["you typed “", "Nothing in the name spells “"] {
      if note.text.cut_text(opening).1 is some(rest) { quotes.push(rest.cut_text("”").0) }
    }
  }

  expect (answer, quotes.filter(quote => not is_within(quote, answer))) == (answer, [])
}

test "whichever letter is typed, added or in the place of another, it's quoted as it was typed" {
  set_time_limit(120s)
  word = Word.of(each("नाकलाल", "फल", "फ़कीर", "प्रकाश", "अफ्सर", "मुजफ्फ़र", "फ्क", "क्ष्प", "विष्णु"))
  own = word.syllables.map(syllable => syllable.spelling()).join("")
  for spelling in [own, own.replace("ph", "f").replace(".", "")] {
    for start in 0..=spelling.size {
      for end in start..=min(start + 2, spelling.size) {
        for letter in Letter.all {
          expect_quoted_truly(word, "{spelling[..start]}{letter.spelling}{spelling[end..]}")
        }
      }
    }
  }
}

test "any answer to any name is quoted as it was typed" (word: ShortWord, answer: FewLetters) {
  expect_quoted_truly(word, spell(answer))
}
