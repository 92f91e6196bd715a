// Finds the gap in an answer that's the name with one syllable left out, or that stops early. The
// cheapest alignment may not: it takes "mbaa" for "gambaa" as a "g" read as "m", and half a
// cluster.
import ./alignment { Alignment, Fill, align }
import ./costs { fill_cost }
import ./last_a { ends_in_last_a }
import ./pieces { Letter }
import ./slots { Slot }
import ./typings { cut_to_fit }

// The slots that were left out are those from `start` up to `end`.
data Gap { start: Size, end: Size } where start < end

// The likeliest come first: one syllable, and then all the syllables from some point on. Of two
// syllables that are the same, the later is taken to be the one left out.
fn gaps_in(slots: [Slot]) -> List<Gap> {
  claim every gap in result {
    gap.end <= slots.size and slots[gap.start].part != :unspoken_a
  }

  var skips = List<Gap>(), stops = List<Gap>(), end = slots.size
  for start in reverse 0..slots.size {
    if not slots[start].part.is_base() { continue }

    skips.push(Gap { start, end })
    if end < slots.size { stops.push(Gap { start, end: slots.size }) }
    end = start
  }

  var gaps = List<Gap>()
  for gap in skips + stops {
    gaps.push(gap)
    if gap.end == slots.size and ends_in_last_a(slots[..gap.start]) {
      gaps.push(Gap { ..gap, start: gap.start - 1 })
    }
  }

  gaps
}

fn Gap.kept(self, slots: [Slot]) -> List<Slot> { slots[..@start] + slots[@end..] }

// Cuts `text` into the spellings of all of `slots` but for a gap, if it can be.
pub fn cut_around_gap(slots: [Slot], text: Str) -> List<Letter>? {
  for gap in gaps_in(slots) {
    if cut_to_fit(gap.kept(slots), text) is some(letters) { return letters }
  }

  none
}

// The result is none unless `letters` spell all of `slots` but for a gap.
pub fn align_around_gap(slots: [Slot], letters: [Letter]) -> Alignment? {
  claim if result is some(found) {
    found.fills.map(fill => fill.slot) == slots
      and found.letters() == letters
      and not found.is_exact()
  }

  for gap in gaps_in(slots) {
    (start, end) = (gap.start, gap.end)
    kept = gap.kept(slots)
    if not is_right_size(kept, letters) { continue }

    rest = align(kept, letters)
    if rest.is_exact() {
      skipped = slots[start..end].map(slot => Fill { slot, strays: [], typed: [] })
      cost = skipped.sum(fill => fill_cost(fill.slot.part, []) else panic("any slot can be empty"))
      prove rest.fills == rest.fills[..start] + rest.fills[start..]
      prove skipped.flat_map(fill => fill.strays + fill.typed).is_empty()
      fills = rest.fills[..start] + skipped + rest.fills[start..]
      prove not fills[start].is_exact()
      return Alignment { fills, left_over: [], cost }
    }
  }

  none
}

// Aligning is slow, and most gaps leave too many letters or too few for it to be worth trying.
fn is_right_size(kept: [Slot], letters: [Letter]) -> Bool {
  lacking = kept.sum(slot => slot.part.letters().size) - letters.size

  // Only the unspoken "a" is right with no letter.
  lacking == 0 or (lacking == 1 and kept.last()?.part == :unspoken_a)
}
