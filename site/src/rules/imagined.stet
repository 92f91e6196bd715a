// Finds the letters and clusters that were read with something that isn't there.
import ./alignment { Alignment, Fill }
import ./pieces { Letter }
import ./slips { takes_next_sign }

// The extra consonants on either side, and the vowel that was typed for the built-in "a".
pub data Imagined { before: List<Letter>, after: List<Letter>, vowel: Letter? }

pub fn Imagined.has_consonants(self) -> Bool { not @before.is_empty() or not @after.is_empty() }

// What was imagined on the letter or cluster at `index`. The result is none if nothing was.
pub fn imagined_at(alignment: Alignment, index: Size) -> Imagined? {
  require index < alignment.fills.size
  claim result is none or alignment.fills[index].slot.part.is_base()
  claim result is none or shows_something_extra(alignment.fills, alignment.left_over)

  // Only a slip at some piece can explain away what was added to a base.
  claim if adds_to_base(alignment.fills, alignment.left_over, index)
      and every fill in alignment.fills { fill.slot.part is not :piece(_) or fill.is_accepted() } {
    result is not none
  }

  fill = alignment.fills[index]
  if not fill.slot.part.is_base() or fill.typed.is_empty() { return none }

  imagined = Imagined {
    before: consonants_before(alignment, index),
    after: consonants_after(alignment, index),
    vowel: imagined_vowel(alignment, index),
  }

  if imagined.has_consonants() or imagined.vowel is not none { imagined } else { none }
}

// Whether there's a stray consonant anywhere, or another vowel in the place of a built-in "a".
pub spec fn shows_something_extra(fills: [Fill], left_over: [Letter]) -> Bool {
  left_over.any(letter => not letter.is_vowel()) or any fill in fills {
    fill.strays.any(letter => not letter.is_vowel())
      or (fill.slot.part is not :piece(_) and fill.typed is not [] | [:a])
  }
}

// Whether the slot at `index` is a base that was typed with a stray consonant just before it, or
// between it and its vowel, or after it at the very end, or with another vowel for its "a".
pub spec fn adds_to_base(fills: [Fill], left_over: [Letter], index: Int) -> Bool {
  base = fills[index]
  if not base.slot.part.is_base() { return false }
  if base.strays.last()?.is_vowel() == false { return true }

  next = fills.get(index + 1) else return false
  next.slot.part.is_vowel()
    and (next.strays.first()?.is_vowel() == false
      or (next.is_empty()
        and index + 2 == fills.size
        and left_over is [only]
        and not only.is_vowel())
      or (next.slot.part is not :piece(_)
        and next.typed is not [] | [:a]
        and base.typed.last()?.is_vowel() == false))
}

fn consonants_before(alignment: Alignment, base_index: Size) -> List<Letter> {
  extra = extra_letters(alignment, base_index)
  last_vowel = extra.find_last_where(letter => letter.is_vowel()) else return extra
  extra[last_vowel + 1..]
}

fn consonants_after(alignment: Alignment, base_index: Size) -> List<Letter> {
  // Strays go with the next slot that something was typed for.
  fills = alignment.fills
  later = fills[base_index + 1..]
  next = base_index + 1 + (later.find_where(fill => not fill.is_empty()) else later.size)

  // A consonant that touches two bases belongs to the later.
  extra = extra_letters(alignment, next)
  if extra.size == 1 and fills.get(next)?.slot.part.is_base() == true { return [] }

  // With a vowel of their own they're an extra syllable, unless they part the base from its vowel.
  first_vowel = extra.find_where(letter => letter.is_vowel()) else return extra
  is_inside = next == base_index + 1 and fills.get(next)?.slot.part.is_vowel() == true
  if is_inside { extra[..first_vowel] } else { [] }
}

// The strays before the slot at `index` that no other slip explains.
fn extra_letters(alignment: Alignment, index: Size) -> List<Letter> {
  claim every letter in result { alignment.strays_before(index).has(letter) }

  (fills, strays) = (alignment.fills, alignment.strays_before(index))

  // In "rr", either letter could be the stray, so it's enough that the first would be explained.
  if last_typed_before(fills, index) is some(earlier) {
    both = fills[earlier].typed + strays
    if fills[earlier].slot.part.accepts(both[strays.size..])
        and unexplained(fills, earlier, both[..strays.size]).is_empty() {
      return []
    }
  }

  unexplained(fills, index, strays)
}

fn unexplained(fills: [Fill], index: Size, strays: [Letter]) -> List<Letter> {
  claim if every fill in fills { fill.slot.part is not :piece(_) or fill.is_accepted() } {
    result == strays
  }

  // Letters where a piece is missing were typed for it, as when a nasal dot is taken for an "r".
  missing = fills[(last_typed_before(fills, index) else -1) + 1..index]
  if missing.any(fill => fill.slot.part is :piece(_)) { return [] }

  // A cluster that's split or reversed may have the rest of it typed after its vowel.
  base = fills[..index].last_where(fill => fill.slot.part.is_base()) else return strays
  if base.is_accepted() { return strays }

  size = max(base.slot.part.letters().size - base.typed.size, 1)
  for end in size..=strays.size {
    if completes(base, strays[end - size..end]) { return strays[end..] }
  }

  strays
}

fn last_typed_before(fills: [Fill], index: Size) -> Size? {
  fills[..index].find_last_where(fill => not fill.is_empty())
}

fn completes(fill: Fill, rest: [Letter]) -> Bool {
  fill.slot.part.accepts(fill.typed + rest) or fill.slot.part.accepts(rest + fill.typed)
}

fn imagined_vowel(alignment: Alignment, base_index: Size) -> Letter? {
  fills = alignment.fills
  if fills[base_index].typed.last()?.is_vowel() != false { return none }

  fill = try fills.get(base_index + 1)
  if fill.slot.part is :piece(_) or fill.is_accepted() { return none }

  // An early "i" is in the place of a built-in "a" too, but was read from a sign that is there.
  if takes_next_sign(fills, base_index + 1) { return none }

  // An "a" runs into the next letter if that was taken for a vowel.
  if fill.typed is [:aa | :ai | :au] and has_lost_consonant(fills, base_index + 2) { return none }
  fill.typed.first()
}

// Whether no consonant was typed for the base at `index`, or for a twin just after it, since the
// alignment can't tell which of the two is missing.
fn has_lost_consonant(fills: [Fill], index: Size) -> Bool {
  part = fills.get(index)?.slot.part else return false
  bases = fills[index..].filter(fill => fill.slot.part.is_base())
  bases[..min(2, bases.size)].any(fill => {
    fill.slot.part == part
      and not fill.is_accepted()
      and fill.typed.all(letter => letter.is_vowel())
  })
}
