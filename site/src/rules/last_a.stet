// The "a" after an answer's last consonant, which may be typed or left off. It's taken off before
// the answer is aligned, so that both ways of typing are marked alike. An answer that stops early
// then lacks the built-in "a" of the consonant that it stops at, so that's put back afterward.
import ./alignment { Alignment }
import ./pieces { Letter }
import ./slots { Slot, slots_of, spells, unspoken_a_changes_no_verdict }
import ./words { Word }

pub fn without_last_a(word: Word, letters: [Letter]) -> [Letter] {
  claim spells(slots_of(word), result) == spells(slots_of(word), letters)

  if word.ends_in_unspoken_a() and letters is [.., before, :a] and not before.is_vowel() {
    proof unspoken_a_changes_no_verdict(slots_of(word), letters)
    return letters[..letters.size - 1]
  }

  letters
}

// Whether an answer that stops early, after the slots that it `reached`, may lack the last of them.
pub fn ends_in_last_a(reached: [Slot]) -> Bool { reached.last()?.part == :built_in_a }

// Gives an answer that stops early its last "a", typed or not, so it isn't said to have dropped it.
pub fn with_last_a(word: Word, take alignment: Alignment) -> Alignment {
  claim result.fills.map(fill => fill.slot) == alignment.fills.map(fill => fill.slot)
  claim if alignment.fills.map(fill => fill.slot) == slots_of(word) {
    result.is_exact() == alignment.is_exact()
  }

  claim every index, fill in result.fills {
    fill.typed == alignment.fills[index].typed or fill.typed == [:a]
  }

  claim identical(result, alignment)
    or (word.ends_in_unspoken_a()
      and not alignment.is_exact()
      and result.letters() == alignment.letters() + [:a])

  if not word.ends_in_unspoken_a() or not alignment.left_over.is_empty() { return alignment }

  last = alignment.fills.find_last_where(fill => not fill.is_empty()) else return alignment
  ends_in_consonant = alignment.fills[last].typed.last()?.is_vowel() == false
  if ends_in_consonant and alignment.fills.get(last + 1)?.slot.part == :built_in_a {
    spec before = alignment.fills
    alignment.fills[last + 1].typed = [:a]
    prove before[last + 1..].flat_map(fill => fill.strays + fill.typed).is_empty()
    prove alignment.fills == before[..last + 1] + [alignment.fills[last + 1]] + before[last + 2..]
  }

  alignment
}
