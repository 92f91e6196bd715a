// Aligns an answer in which the sign for "i" may have been typed where it's drawn.
import ./alignment { Alignment, align }
import ./pieces { Letter }
import ./slips { is_missed_i }
import ./slots { Slot, spells }

// Parting an early "i" may move the blame for a slip, but mustn't leave an answer with none.
pub fn align_answer(slots: [Slot], letters: [Letter]) -> Alignment {
  claim result.fills.map(fill => fill.slot) == slots
  claim result.is_exact() == spells(slots, letters)
  claim keys_for(result.letters()) == keys_for(letters)
  claim result.letters() == letters or any slot in slots { slot.part == :piece(:sign(:i)) }
  claim every fill in result.fills {
    every letter in fill.typed { letter.is_vowel() or letters.has(letter) }
  }

  as_typed = align(slots, letters)
  parted = align(slots, with_early_i_apart(as_typed))
  chosen = if parted.is_exact() { as_typed } else { parted }
  prove every fill in chosen.fills {
    every letter in fill.typed { letter.is_vowel() or letters.has(letter) }
  } by {
    prove chosen.letters().has(letter)
    keys_keep_consonants(chosen.letters(), letter)
    keys_keep_consonants(letters, letter)
  }

  chosen
}

// An "i" that's typed too early can run into the vowel before it, as when "anil" is typed "ainal".
// That vowel was read correctly, so this gives the answer's letters with the two parted again.
fn with_early_i_apart(alignment: Alignment) -> List<Letter> {
  claim keys_for(result) == keys_for(alignment.letters())

  // Nothing is parted unless a sign for "i" was missed.
  claim result == alignment.letters()
    or any fill in alignment.fills { fill.slot.part == :piece(:sign(:i)) and fill.typed != [:i] }

  var letters = List<Letter>()
  for index, fill in alignment.fills {
    invariant keys_for(letters)
      == keys_for(alignment.fills[..index].flat_map(fill => fill.strays + fill.typed))

    letters.extend(fill.strays)
    expected = fill.slot.part.letters()
    has_run_together = (expected, fill.typed) is ([:a], [:ai]) | ([:i], [:ii])
    if has_run_together and is_missed_i(alignment.fills, index + 2) {
      letters.extend(expected + [:i])
    } else {
      letters.extend(fill.typed)
    }
  }

  letters + alignment.left_over
}

// "ai" and "ii" are each one letter of the key, but take the same keys to type as two.
pub spec fn keys_for(letters: [Letter]) -> [Letter] {
  letters.flat_map(letter => match letter {
    :ai => [Letter.a, :i]
    :ii => [Letter.i, :i]
    else => [letter]
  })
}

proof fn keys_keep_consonants(letters: [Letter], letter: Letter) {
  claim letter.is_vowel() or keys_for(letters).has(letter) == letters.has(letter)
}
