// Parts the letters of a wrong answer that have run together, so that a slip in one place doesn't
// cost letters that were read correctly. A right answer never needs this, since typings.stet cuts
// it by the name's own spellings. There are two steps, in this order.
//
// 1. `part_spellings` parts two letters that the name has, as "s" and "h" in "shil" for साहिल.
// 2. `align_cutting_vowels` parts a vowel that the slip itself made. "anil" with its "i" typed
//    early is "ainal", and "bi.d" with its ".d" taken for "i" is "bii". The "a" of the one and the
//    "i" of the other were read correctly, though the key would make them part of "ai" and "ii".
import ./alignment { Alignment, align }
import ./imagined { imagined_at }
import ./pieces { Letter }
import ./slips { is_early_i }
import ./slots { Slot, spells }
import ./spellings { Spelling }

// An early "i" is charged both where it was typed and where it's missing, but is only one slip.
const early_i_refund = 2

// Each spelling is tried as two letters, which are kept if the name has them and they fit as well.
pub fn part_spellings(slots: [Slot], typed: [Spelling]) -> List<Letter> {
  // A change only moves the letters after it, so this works from the end.
  var best = typed.map(spelling => spelling.letter), best_cost: Int? = none
  for at, spelling in reverse typed {
    parted = as_two_letters(spelling) else continue
    if not has_run(slots, parted) { continue }

    rival = best[..at] + parted + best[at + 1..]
    (cost, rival_cost) = (best_cost else align(slots, best).cost, align(slots, rival).cost)
    if rival_cost <= cost { best = rival }
    best_cost = min(cost, rival_cost)
  }

  best
}

// What the same keys spell if the last is a letter by itself, as in "sh" and "ee". The key's own
// long vowels are left to `align_cutting_vowels`.
fn as_two_letters(spelling: Spelling) -> List<Letter>? {
  (text, letter) = (spelling.text, spelling.letter)
  if text.size == 1 or (letter.is_vowel() and text == letter.spelling) { return none }
  [try letter_spelled(text[..text.size - 1]), try letter_spelled(text[text.size - 1..])]
}

fn letter_spelled(text: Str) -> Letter? {
  Letter.all.first_where(letter => letter.spelling == text)
}

// Whether the name has these letters in a row, or would if the vowel between them were missed.
fn has_run(slots: [Slot], run: [Letter]) -> Bool {
  own = slots.flat_map(slot => slot.part.letters())
  [own, own.filter(letter => not letter.is_vowel())].any(letters => {
    any at in 0..letters.size { letters[at..].starts_with(run) }
  })
}

// The vowels that take the same keys to type as two shorter ones.
table halves(letter: Letter) -> (Letter, Letter)? {
  :aa  => (:a, :a)
  :ai  => (:a, :i)
  :au  => (:a, :u)
  :ii  => (:i, :i)
  :uu  => (:u, :u)
  else => none
}

// Tries cutting each such vowel in two, and keeps the cuts that explain the answer better.
pub fn align_cutting_vowels(slots: [Slot], letters: [Letter]) -> Alignment {
  claim result.fills.map(fill => fill.slot) == slots
  claim result.is_exact() == spells(slots, letters)
  claim keys_for(result.letters()) == keys_for(letters)
  claim result.letters() == letters or not spells(slots, letters)
  claim every fill in result.fills {
    every letter in fill.typed { letter.is_vowel() or letters.has(letter) }
  }

  // No piece loses standing by a cut.
  claim every index, fill in align(slots, letters).fills {
    if fill.is_accepted() {
      result.fills[index].is_accepted()
        and (imagined_at(result, index) is none
          or imagined_at(align(slots, letters), index) is not none)
    }
  }

  as_typed = align(slots, letters)
  if as_typed.is_exact() { return as_typed }

  // A cut only moves the letters after it, so this works from the end.
  var best = copy as_typed, best_cut: List<Letter> = copy letters
  for at in reverse 0..letters.size {
    invariant best.letters() == best_cut and keys_for(best_cut) == keys_for(letters)
    invariant identical(best, as_typed) or blames_no_more(best, as_typed)

    for cut in cuts_at(best_cut, at) {
      rival = align(slots, cut)
      if rival.is_exact() or not blames_no_more(rival, as_typed) { continue }
      if unlikeliness(rival) < unlikeliness(best) { (best, best_cut) = (rival, cut) }
    }
  }

  prove every fill in best.fills {
    every letter in fill.typed { letter.is_vowel() or letters.has(letter) }
  } by {
    prove best.letters().has(letter)
    keys_keep_consonants(best.letters(), letter)
  }

  best
}

// The second half may belong with the letter after it, as when "iii" is "i" and then "ii".
fn cuts_at(letters: [Letter], at: Size) -> List<List<Letter>> {
  claim every cut in result { keys_for(cut) == keys_for(letters) }

  (first, second) = halves(letters[at]) else return []
  var cuts: List<List<Letter>> = [letters[..at] + [first, second] + letters[at + 1..]]
  if letters.get(at + 1) is some(next)
      and Letter.all.first_where(whole => halves(whole) == (second, next)) is some(joined) {
    cuts.push(letters[..at] + [first, joined] + letters[at + 2..])
  }

  cuts
}

fn blames_no_more(one: Alignment, other: Alignment) -> Bool {
  every index, fill in other.fills {
    not fill.is_accepted()
      or (one.fills.get(index)?.is_accepted() == true
        and (imagined_at(one, index) is none or imagined_at(other, index) is not none))
  }
}

// The cost comes first, and the number of slips breaks a tie.
fn unlikeliness(alignment: Alignment) -> (Int, Int) {
  var cost: Int = alignment.cost
  for index in 0..alignment.fills.size {
    if is_early_i(alignment.fills, index) { cost -= early_i_refund }
  }

  (cost, alignment.fills.count(fill => not fill.is_accepted()))
}

// Two lists of letters take the same keys to type if this makes them equal.
pub spec fn keys_for(letters: [Letter]) -> [Letter] {
  letters.flat_map(letter => match letter {
    :aa => [Letter.a, :a]
    :ai => [Letter.a, :i]
    :au => [Letter.a, :u]
    :ii => [Letter.i, :i]
    :uu => [Letter.u, :u]
    else => [letter]
  })
}

proof fn keys_keep_consonants(letters: [Letter], letter: Letter) {
  claim letter.is_vowel() or keys_for(letters).has(letter) == letters.has(letter)
}
