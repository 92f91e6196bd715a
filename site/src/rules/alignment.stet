// Shares out an answer's letters among a word's slots, in the way that costs least.
import ./costs { fill_cost, gap_cost, longest_fill, stray_cluster_cost, stray_syllable_cost }
import ./pieces { Letter }
import ./slots { Slot, spells }

// `strays` are the letters just before `typed` that belong to no slot.
pub data Fill { slot: Slot, strays: List<Letter>, typed: List<Letter> }
pub data Alignment { fills: List<Fill>, left_over: List<Letter>, cost: Size }

pub fn Fill.is_accepted(self) -> Bool { @slot.part.accepts(@typed) }

pub fn Fill.is_exact(self) -> Bool { @strays.is_empty() and @is_accepted() }

pub fn Fill.is_empty(self) -> Bool { @strays.is_empty() and @typed.is_empty() }

pub fn Alignment.is_exact(self) -> Bool {
  @left_over.is_empty() and @fills.all(fill => fill.is_exact())
}

// Past the last slot, they're the letters that are left over.
pub fn Alignment.strays_before(self, index: Int) -> List<Letter> {
  @fills.get(index)?.strays else @left_over
}

// The number of places where the answer and the word differ.
pub fn Alignment.slip_count(self) -> Int {
  @fills.count(fill => not fill.is_exact()) + if @left_over.is_empty() { 0 } else { 1 }
}

pub spec fn Alignment.letters(self) -> [Letter] {
  @fills.flat_map(fill => fill.strays + fill.typed) + @left_over
}

// The best way on from some slot and letter: skip `strays` letters, and give the slot `taken` more.
data Route { cost: Size, strays: Size = 0, taken: Size = 0 }

pub fn align(slots: [Slot], letters: [Letter]) -> Alignment {
  // Each slot is there once, in order, and so is each letter that was typed.
  claim result.fills.map(fill => fill.slot) == slots
  claim result.letters() == letters

  // A right answer, and no other, gives every slot letters that it accepts with none to spare.
  claim result.is_exact() == spells(slots, letters)

  routes = plan_routes(slots, letters)
  var fills = List<Fill>(), at = 0
  for index, slot in slots {
    invariant if spells(slots, letters) {
      routes[index][at].cost == 0 and every fill in fills { fill.is_exact() }
    }

    route = routes[index][at]
    start = at + route.strays
    end = start + route.taken
    fills.push(Fill { slot, strays: letters[at..start], typed: letters[start..end] })
    at = end
  }

  proof exact_fills_spell(fills, letters[..at])
  Alignment { fills, left_over: letters[at..], cost: routes[0][0].cost }
}

// The route at [slot][letter] covers all the slots and letters from those two onward.
fn plan_routes(slots: [Slot], letters: [Letter]) -> List<List<Route>> {
  claim result.size == slots.size + 1
  claim every index in 0..=slots.size { is_row_for(result[index], slots[index..], letters) }
  claim every index in 0..slots.size {
    every at in 0..=letters.size {
      is_exact_if_free(result[index][at], slots[index], letters, at, result[index + 1])
    }
  }

  slot = slots.first() else return [past_the_end(letters)]
  later = plan_routes(slots[1..], letters)
  row = plan_row(slot, letters, later[0])
  prove every at in 0..=letters.size {
    every size in 0..=letters.size - at {
      if slot.part.accepts(letters[at..][..size]) and spells(slots[1..], letters[at..][size..]) {
        fits_exactly(slot, letters, at, at + size, later[0]) and row[at].cost == 0
      }
    }
  }

  [row] + later
}

fn past_the_end(letters: [Letter]) -> List<Route> {
  claim result.size == letters.size + 1
  claim every at in 0..=letters.size { (result[at].cost == 0) == (at == letters.size) }

  var row = List.filled(letters.size + 1, Route { cost: 0 })
  for at in reverse 0..letters.size { row[at] = best_skip(letters, at, row) }
  row
}

fn plan_row(slot: Slot, letters: [Letter], next_row: [Route]) -> List<Route> {
  require next_row.size == letters.size + 1
  claim result.size == letters.size + 1
  claim every at in 0..=letters.size { is_exact_if_free(result[at], slot, letters, at, next_row) }
  claim every at in 0..=letters.size { is_free_if_exact(result[at], slot, letters, at, next_row) }

  var row = List.filled(letters.size + 1, Route { cost: 0 })
  for at in reverse 0..=letters.size {
    var best = best_fill(slot, letters, at, next_row)
    if at < letters.size {
      skipping = best_skip(letters, at, row)
      if skipping.cost < best.cost { best = skipping }
    }

    row[at] = best
  }

  row
}

// A tie goes to the longest fill, so a slot would sooner take letters than leave them.
fn best_fill(slot: Slot, letters: [Letter], at: Size, next_row: [Route]) -> Route {
  require at <= letters.size and next_row.size == letters.size + 1
  claim is_exact_if_free(result, slot, letters, at, next_row)
  claim is_free_if_exact(result, slot, letters, at, next_row)

  var best: Route? = none
  for taken in 0..=min(longest_fill(slot.part), letters.size - at) {
    invariant every end in at..at + taken {
      if fits_exactly(slot, letters, at, end, next_row) { best is some(found) and found.cost == 0 }
    }

    cost = fill_cost(slot.part, letters[at..at + taken]) else continue
    route = Route { cost: cost + next_row[at + taken].cost, taken }
    if best is some(rival) and rival.cost < route.cost { continue }
    best = route
  }

  best else panic("any slot can be left empty")
}

// The best route that begins with a stray. `row` has the routes from the letters after it.
fn best_skip(letters: [Letter], at: Size, row: [Route]) -> Route {
  claim result.cost > 0

  alone = row[at + 1].after_strays(1, gap_cost(letters[at]))
  whole = match letters[at..min(at + 3, letters.size)].map(letter => letter.is_vowel()) {
    [false, true, ..] => row[at + 2].after_strays(2, stray_syllable_cost)
    [false, false, true] => row[at + 3].after_strays(3, stray_cluster_cost)
    else => return alone
  }

  if whole.cost < alone.cost { whole } else { alone }
}

fn Route.after_strays(self, count: Size, cost: Size) -> Route {
  Route { ..self, cost: @cost + cost, strays: @strays + count }
}

// The rest of this file is for the proof that a right answer is aligned without a slip, and that
// a wrong one isn't.

proof fn exact_fills_spell(fills: [Fill], letters: [Letter]) {
  require letters.size <= Size.max_items()
  require letters == fills.flat_map(fill => fill.strays + fill.typed)
  claim if every fill in fills { fill.is_exact() } { spells(fills.map(fill => fill.slot), letters) }

  if fills.is_empty() { return }
  spec size = fills[0].strays.size + fills[0].typed.size
  prove letters
    == fills[0].strays + fills[0].typed + fills[1..].flat_map(fill => fill.strays + fill.typed)
  exact_fills_spell(fills[1..], letters[size..])
}

spec fn is_row_for(row: [Route], slots: [Slot], letters: [Letter]) -> Bool {
  row.size == letters.size + 1
    and every at in 0..=letters.size {
      if spells(slots, letters[at..]) { row[at].cost == 0 }
    }
    and if slots.is_empty() {
      every at in 0..letters.size { row[at].cost > 0 }
    }
}

spec fn fits_exactly(slot: Slot, letters: [Letter], at: Int, end: Int, next_row: [Route]) -> Bool {
  0 <= at <= end <= letters.size
    and end < next_row.size
    and slot.part.accepts(letters[at..end])
    and next_row[end].cost == 0
}

spec fn is_exact_if_free(
  route: Route,
  slot: Slot,
  letters: [Letter],
  at: Int,
  next_row: [Route],
) -> Bool {
  if route.cost == 0 {
    route.strays == 0 and fits_exactly(slot, letters, at, at + route.taken, next_row)
  }
}

spec fn is_free_if_exact(
  route: Route,
  slot: Slot,
  letters: [Letter],
  at: Int,
  next_row: [Route],
) -> Bool {
  every end in at..=letters.size {
    if fits_exactly(slot, letters, at, end, next_row) { route.cost == 0 }
  }
}
