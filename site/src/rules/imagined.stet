// Finds the letters and clusters that were read with something that isn't there.
import ./alignment { Alignment, Fill }
import ./pieces { Letter }
import ./slips { diagnose }

// The extra consonants on either side, and the vowel that was typed for the built-in "a".
pub data Imagined { before: List<Letter>, after: List<Letter>, vowel: Letter? }

pub fn Imagined.has_consonants(self) -> Bool { not @before.is_empty() or not @after.is_empty() }

// What was imagined on the letter or cluster at `index`. The result is none if nothing was.
pub fn imagined_at(alignment: Alignment, index: Size) -> Imagined? {
  fill = alignment.fills[index]
  if not fill.slot.part.is_base() or fill.typed.is_empty() { return none }

  imagined = Imagined {
    before: consonants_before(alignment, index),
    after: consonants_after(alignment, index),
    vowel: imagined_vowel(alignment, index),
  }

  if imagined.has_consonants() or imagined.vowel is not none { imagined } else { none }
}

fn consonants_before(alignment: Alignment, base_index: Size) -> List<Letter> {
  extra = extra_letters(alignment, base_index)
  last_vowel = extra.find_last_where(letter => letter.is_vowel()) else return extra
  extra[last_vowel + 1..]
}

fn consonants_after(alignment: Alignment, base_index: Size) -> List<Letter> {
  // Strays go with the next slot that something was typed for.
  fills = alignment.fills
  var next = base_index + 1
  while fills.get(next)?.is_empty() == true { next += 1 }

  // A consonant that touches two bases belongs to the later.
  extra = extra_letters(alignment, next)
  if extra.size == 1 and fills.get(next)?.slot.part.is_base() == true { return [] }

  // With a vowel of their own they're an extra syllable, unless they part the base from its vowel.
  first_vowel = extra.find_where(letter => letter.is_vowel()) else return extra
  is_inside = next == base_index + 1 and fills.get(next)?.slot.part.is_vowel() == true
  if is_inside { extra[..first_vowel] } else { [] }
}

// The strays before the slot at `index` that no other slip explains.
fn extra_letters(alignment: Alignment, index: Size) -> List<Letter> {
  (fills, strays) = (alignment.fills, alignment.strays_before(index))

  // In "rr", either letter could be the stray, so it's enough that the first would be explained.
  if last_typed_before(fills, index) is some(earlier) {
    both = fills[earlier].typed + strays
    if fills[earlier].slot.part.accepts(both[strays.size..])
        and unexplained(fills, earlier, both[..strays.size]).is_empty() {
      return []
    }
  }

  unexplained(fills, index, strays)
}

fn unexplained(fills: [Fill], index: Size, strays: [Letter]) -> List<Letter> {
  // Letters where a piece is missing were typed for it, as when a nasal dot is taken for an "r".
  missing = fills[(last_typed_before(fills, index) else -1) + 1..index]
  if missing.any(fill => fill.slot.part is :piece(_)) { return [] }

  // A cluster that's split or reversed may have its other half typed after its vowel.
  base = fills[..index].last_where(fill => fill.slot.part.is_base()) else return strays
  half = strays.find_where(letter => completes(base, letter)) else return strays
  strays[half + 1..]
}

fn last_typed_before(fills: [Fill], index: Size) -> Size? {
  fills[..index].find_last_where(fill => not fill.is_empty())
}

fn completes(fill: Fill, letter: Letter) -> Bool {
  not fill.is_accepted()
    and (fill.slot.part.accepts(fill.typed + [letter])
      or fill.slot.part.accepts([letter] + fill.typed))
}

fn imagined_vowel(alignment: Alignment, base_index: Size) -> Letter? {
  fills = alignment.fills
  if fills[base_index].typed.last()?.is_vowel() != false { return none }

  // An early "i" is in the place of a built-in "a" too, but was read from a sign that is there.
  fill = try fills.get(base_index + 1)
  if fill.is_accepted() or diagnose(alignment, base_index + 1) != :sign_imagined { return none }

  // An "a" runs into the next letter if that was taken for a vowel.
  if fill.typed is [:aa | :ai | :au] and has_lost_consonant(fills, base_index + 2) { return none }
  fill.typed.first()
}

// Whether no consonant was typed for the base at `index`, or for a twin just after it, since the
// alignment can't tell which of the two is missing.
fn has_lost_consonant(fills: [Fill], index: Size) -> Bool {
  slot = fills.get(index)?.slot else return false
  slot.part.is_base() and fills[index..].any(fill => {
    fill.slot.part == slot.part
      and fill.slot.syllable <= slot.syllable + 1
      and not fill.is_accepted()
      and fill.typed.all(letter => letter.is_vowel())
  })
}
