// Notices an answer that's the name with one syllable left out. The cheapest alignment may not: it
// takes "mbaa" for "gambaa" as a "g" read as "m", and then half a cluster.
import ./alignment { Alignment, Fill, align }
import ./costs { fill_cost }
import ./pieces { Letter }
import ./slots { Slot }

// The result is none unless `letters` spell all but one syllable of `slots`. Of two syllables that
// are the same, the later is taken to be the one left out.
pub fn align_skip(slots: [Slot], letters: [Letter]) -> Alignment? {
  claim if result is some(skip) {
    skip.fills.map(fill => fill.slot) == slots and skip.letters() == letters and not skip.is_exact()
  }

  var end = slots.size
  for start in reverse 0..slots.size {
    invariant start <= end <= slots.size

    if not slots[start].part.is_base() { continue }

    rest = align(slots[..start] + slots[end..], letters)
    if is_read_correctly(rest) {
      skipped = slots[start..end].map(slot => Fill { slot, strays: [], typed: [] })
      cost = skipped.sum(fill => fill_cost(fill.slot.part, []) else panic("any slot can be empty"))
      prove rest.fills == rest.fills[..start] + rest.fills[start..]
      prove skipped.flat_map(fill => fill.strays + fill.typed).is_empty()
      fills = rest.fills[..start] + skipped + rest.fills[start..]
      prove rest.left_over.is_empty()
      return Alignment { fills, left_over: [], cost: rest.cost + cost }
    }

    end = start
  }

  none
}

// Without a name's last syllable, the built-in "a" before it is the one that may be left off.
fn is_read_correctly(rest: Alignment) -> Bool {
  if rest.fills is [.., last] and last.slot.part == :built_in_a and last.is_empty() {
    return rest.slip_count() == 1
  }

  rest.is_exact()
}
