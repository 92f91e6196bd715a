// Chooses the likeliest account of an answer: which letters its text is, and which slots they fill.
import ./alignment { Alignment }
import ./gaps { align_around_gap }
import ./last_a { with_last_a, without_last_a }
import ./pieces { Letter }
import ./run_together { align_cutting_vowels, keys_for }
import ./slots { slots_of, spells }
import ./words { Word }

pub type Interpretation {
  pub readonly word: Word,
  pub readonly letters: List<Letter>,
  pub readonly alignment: Alignment,
}
  // `mark` claims these four things of its marks, and its proof needs them of the alignment.
  claim slots_of(@word) returns _ and @alignment.fills.map(fill => fill.slot) == slots_of(@word)
  claim @alignment.is_exact() == spells(slots_of(@word), @letters)
  claim keeps_letters(@alignment.letters(), @letters, @word)
  claim every fill in @alignment.fills {
    every letter in fill.typed { letter.is_vowel() or @letters.has(letter) }
  }
  // The letters alone decide the alignment, whatever other readings there were to choose from.
  claim identical(@alignment, alignment_of(@word, without_last_a(@word, @letters)))

// `readings` are the lists of letters that the text may be, with the plainest first.
pub fn interpret(word: Word, readings: [List<Letter>]) -> Interpretation {
  proved require not readings.is_empty()
  claim result.word == word and readings.has(result.letters)

  slots = slots_of(word)
  for at, letters in readings {
    to_align = without_last_a(word, letters)
    var best = align_cutting_vowels(slots, to_align)

    // One slip wins, since a gap would be no better a guess. Failing that, the next reading is
    // tried, and the last is given a gap if it has one.
    if best.slip_count() > 1 {
      if at < readings.size - 1 { continue }
      if align_around_gap(slots, to_align) is some(around_gap) { best = around_gap }
    }

    prove every fill in best.fills {
      every letter in fill.typed { letter.is_vowel() or to_align.has(letter) }
    }

    prove best.is_exact() == spells(slots, to_align)
    prove is_record_of(best.letters(), to_align, word)
    prove letters == to_align
      or (letters == to_align + [:a] and keys_for(letters) == keys_for(to_align) + [:a])
    prove keys_for(best.letters() + [:a]) == keys_for(to_align) + [:a]
    return Interpretation { word, letters, alignment: with_last_a(word, best) }
  }

  panic("the last reading is always taken")
}

// What `interpret` has to find for one reading. `final_vowel_is_optional` rests on this.
spec fn alignment_of(word: Word, letters: [Letter]) -> Alignment {
  slots = slots_of(word)
  guess = align_cutting_vowels(slots, letters)
  with_last_a(
    word,
    if guess.slip_count() <= 1 { guess } else { align_around_gap(slots, letters) else guess },
  )
}

// Whether `held` is what was typed, in order, apart from an unspoken final vowel. That's left out,
// or is there if the answer stops early.
pub spec fn keeps_letters(held: [Letter], typed: [Letter], word: Word) -> Bool {
  is_record_of(held, typed, word)
    or (word.ends_in_unspoken_a() and is_record_of(held + [:a], typed, word))
    or (word.ends_in_unspoken_a()
      and not spells(slots_of(word), typed)
      and keys_for(held) == keys_for(typed) + [:a])
}

// The letters are the same, except that a wrong answer may have its vowels cut in other places.
spec fn is_record_of(held: [Letter], typed: [Letter], word: Word) -> Bool {
  keys_for(held) == keys_for(typed) and (held == typed or not spells(slots_of(word), typed))
}
