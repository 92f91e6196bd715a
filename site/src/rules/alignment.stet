// Shares out an answer's letters among a word's slots, in the way that costs least.
import ./costs { fill_cost, gap_cost, longest_fill }
import ./pieces { Letter }
import ./slots { Slot }

// `strays` are the letters just before `typed` that belong to no slot.
pub data Fill { slot: Slot, strays: List<Letter>, typed: List<Letter> }
pub data Alignment { fills: List<Fill>, left_over: List<Letter> }

// The best way on from some slot and letter: skip `strays` letters, and give the slot `taken` more.
data Route { cost: Int, strays: Size = 0, taken: Size = 0 }

pub fn align(slots: [Slot], letters: [Letter]) -> Alignment {
  // Each slot is there once, in order, and so is each letter that was typed.
  claim result.fills.map(fill => fill.slot) == slots
  claim result.fills.flat_map(fill => fill.strays + fill.typed) + result.left_over == letters

  routes = plan_routes(slots, letters)
  var fills = List<Fill>(), at = 0
  for index, slot in slots {
    route = routes[index][at]
    start = at + route.strays
    end = start + route.taken
    fills.push(Fill { slot, strays: letters[at..start], typed: letters[start..end] })
    at = end
  }

  Alignment { fills, left_over: letters[at..] }
}

// The route at [slot][letter] covers all the slots and letters from those two onward.
fn plan_routes(slots: [Slot], letters: [Letter]) -> List<List<Route>> {
  past_the_end = List.filled_by(letters.size + 1, at => Route { cost: letters[at..].sum(gap_cost) })
  var rows: List<List<Route>> = [past_the_end]
  for slot in reverse slots { rows.insert(0, plan_row(slot, letters, rows[0])) }
  rows
}

fn plan_row(slot: Slot, letters: [Letter], next_row: [Route]) -> List<Route> {
  var row = List.filled(letters.size + 1, Route { cost: 0 })
  for at in reverse 0..=letters.size {
    // A tie goes to the earliest option, so a slot would sooner take letters than leave them.
    var options = List<Route>()
    for taken in reverse 0..=min(longest_fill, letters.size - at) {
      cost = fill_cost(slot.part, letters[at..at + taken]) else continue
      options.push(Route { cost: cost + next_row[at + taken].cost, taken })
    }

    if at < letters.size {
      later = row[at + 1]
      options.push(Route {
        ..later,
        cost: later.cost + gap_cost(letters[at]),
        strays: later.strays + 1,
      })
    }

    row[at] = options.min_by(option => option.cost) else panic("any slot can be left empty")
  }

  row
}
