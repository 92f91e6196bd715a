// Finds the letters and clusters that were read with something that isn't there.
import ./alignment { Alignment, Fill }
import ./pieces { Letter }
import ./slips { diagnose }

// `vowel` was typed in the place of the built-in "a".
pub data Imagined { vowel: Letter? }

// What was imagined on the letter or cluster at `index`. The result is none if nothing was.
pub fn imagined_at(alignment: Alignment, index: Size) -> Imagined? {
  if not alignment.fills[index].slot.part.is_base() { return none }

  Imagined { vowel: try imagined_vowel(alignment, index) }
}

fn imagined_vowel(alignment: Alignment, base_index: Size) -> Letter? {
  fills = alignment.fills
  if fills[base_index].typed.last()?.is_vowel() != false { return none }

  // An early "i" is in the place of a built-in "a" too, but was read from a sign that is there.
  fill = try fills.get(base_index + 1)
  if fill.is_accepted() or diagnose(alignment, base_index + 1) != :sign_imagined { return none }

  // An "a" runs into the next letter if that was taken for a vowel.
  if fill.typed is [:aa | :ai | :au] and has_lost_consonant(fills, base_index + 2) { return none }
  fill.typed.first()
}

fn has_lost_consonant(fills: [Fill], index: Size) -> Bool {
  fills.get(index) is some(fill)
    and fill.slot.part.is_base()
    and not fill.is_accepted()
    and fill.typed.all(letter => letter.is_vowel())
}
