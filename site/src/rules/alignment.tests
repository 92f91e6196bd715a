import ./answers { read_answer }
import ./pieces { spell }
import ./slots { slots_of }
import ./words { Word }

// Shows what each slot was given, with "_" for nothing and with strays in brackets.
fn shared_out(word: Str, answer: Str) -> Text {
  alignment = align(slots_of(Word.of(word)), read_answer(Word.of(word), answer).letters)
  var shown = List<Text>()
  for fill in alignment.fills {
    if not fill.strays.is_empty() { shown.push("[{spell(fill.strays)}]") }
    shown.push(if fill.typed.is_empty() { "_" } else { spell(fill.typed) })
  }

  if not alignment.left_over.is_empty() { shown.push("[{spell(alignment.left_over)}]") }
  shown.join(" ")
}

test "a right answer fills each slot in turn" {
  expect shared_out("प्रियंका", "priyankaa") == "pr i y a n k aa"
}

test "a slip doesn't push the rest of the word out of line" {
  expect shared_out("कमला", "kalaa") == "k a _ _ l aa"
  expect shared_out("कमला", "kamlaa") == "k a m _ l aa"
  expect shared_out("कमला", "skamalaaji") == "[s] k a m a l aa [ji]"
  expect shared_out("किरन", "ikaran") == "[i] k a r a n _"
}

test "a cluster keeps the letters that were typed for it" {
  expect shared_out("प्रभा", "parabhaa") == "par a bh aa"
  expect shared_out("प्रभा", "pabhaa") == "p a bh aa"
  expect shared_out("शर्मा", "shamraa") == "sh a mr aa"
}

test "an extra syllable is kept whole, whatever its vowel" {
  expect shared_out("कमल", "kamalji") == "k a m a l _ [ji]"
  expect shared_out("कमल", "kamalil") == "k a m a [li] l _"
  expect shared_out("पुर", "purvar") == "p u [rva] r _"
}

// A vowel costs 2, and not 4, if it comes straight after a stray consonant, and a second consonant
// before that one costs 3, and not 6.
fn strays_cost(strays: [Letter]) -> Int {
  var cost = 0
  for at, letter in strays {
    is_its_own = letter.is_vowel() and at > 0 and not strays[at - 1].is_vowel()
    cost += if is_its_own { 2 } else { gap_cost(letter) }
    if is_its_own and at > 1 and not strays[at - 2].is_vowel() { cost -= 3 }
  }

  cost
}

fn cost_of(alignment: Alignment) -> Int {
  strays_cost(alignment.left_over) + alignment.fills.sum(fill => {
    strays_cost(fill.strays) + (fill_cost(fill.slot.part, fill.typed) else panic("a bad fill"))
  })
}

// Tries every way of sharing out the letters.
fn least_cost(slots: [Slot], letters: [Letter]) -> Int {
  slot = slots.first() else return strays_cost(letters)
  var costs = List<Int>()
  for start in 0..=letters.size {
    for end in start..=letters.size {
      cost = fill_cost(slot.part, letters[start..end]) else continue
      costs.push(strays_cost(letters[..start]) + cost + least_cost(slots[1..], letters[end..]))
    }
  }

  costs.min() else panic("no way to fill a slot")
}

test "no other way of sharing out the letters is cheaper" (word: Word, letters: List<Letter>) {
  slots = slots_of(word)
  (few_slots, few_letters) = (slots[..min(slots.size, 5)], letters[..min(letters.size, 6)])
  alignment = align(few_slots, few_letters)
  expect cost_of(alignment) == least_cost(few_slots, few_letters)
  expect alignment.cost == cost_of(alignment)
}
