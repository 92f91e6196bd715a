// Leaves syllables out of names whose spellings run together in every way that they can.
import random
import ./helpers { Tally, marked }
import ./slots { slots_of }
import ./typings { cut_to_fit }
import ./words { Word }

const awkward_syllables = "अ आ इ ई उ ऊ ए ऐ ओ औ ऋ अं म मा मि मी मु मे मो मृ मं न र रि ह स्ह फ फ़ फ्फ़ क्ष"

fn awkward_names() -> List<Word> {
  var rng = random.new(3)
  choices = awkward_syllables.words().list()
  List.filled_by(3000, count => {
    Word.of(List.filled_by(2 + count % 4, _ => choices[rng.below(choices.size)]).join(""))
  })
}

fn without(word: Word, start: Size, end: Size) -> Word {
  Word { syllables: word.syllables[..start] + word.syllables[end..] }
}

// With and without the last built-in "a", and in the key's spellings and the other ones.
fn ways_to_type(word: Word) -> List<Text> {
  own = word.syllables.map(syllable => syllable.spelling())
  other = own.map(text => {
    text
      .replace("ii", "ee")
      .replace("uu", "oo")
      .replace("ph", "f")
      .replace("an", "am")
      .replace(".", "")
  })

  [own.join(""), other.join("")].flat_map(text => {
    if word.ends_in_unspoken_a() { [text, text.trim_suffix("a")] } else { [text] }
  })
}

fn is_right(slots: [Slot], typed: [u8]) -> Bool { cut_to_fit(slots, typed) is not none }

// Whether `typed` is right but for the slot at `index`.
fn is_slip_at(slots: [Slot], typed: Str, index: Size) -> Bool {
  any start in 0..=typed.size {
    is_right(slots[..index], typed.bytes[..start])
      and any end in start..=typed.size { is_right(slots[index + 1..], typed.bytes[end..]) }
  }
}

// The places of the pieces in the syllables from `start` up to `end`.
fn pieces_in(slots: [Slot], start: Size, end: Size) -> List<Int> {
  List.filled_by(slots.size, index => index).filter(index => {
    slots[index].part is :piece(_) and start <= slots[index].syllable < end
  })
}

// Whether the blame is that of leaving out those syllables, or of a single slip that gives `typed`.
fn is_fairly_blamed(word: Word, typed: Str, start: Size, end: Size) -> Bool {
  (slots, marks) = (slots_of(word), marked(word.text(), typed).marks)
  misread =
    List.filled_by(marks.size, index => index).filter(index => marks[index].is_misread_piece())
  if misread.all(index => marks[index].slip_kinds() == [:left_out]) {
    if misread == pieces_in(slots, start, end) { return true }
    for at in 0..word.syllables.size {
      is_skip = is_right(slots_of(without(word, at, at + 1)), typed)
      if is_skip and misread == pieces_in(slots, at, at + 1) { return true }
    }
  }

  any index in 0..slots.size {
    marks[index].is_wrong()
      and misread.all(other => other == index)
      and is_slip_at(slots, typed, index)
  }
}

// An "a" after the last consonant changes nothing, so it can't be told from the letter "a" after a
// nasal dot, as in "kuna" for कुंअर.
fn ends_like_unspoken_a(word: Word, rest: Word) -> Bool {
  word.ends_in_unspoken_a()
    and rest.syllables is [.., before, last]
    and before.nasal is not none
    and last.spelling() == "a"
}

test "in any name, skipping a syllable or stopping early is blamed on just what was left out" {
  set_time_limit(120s)
  var tally = Tally {}
  for word in awkward_names() {
    for start in 0..word.syllables.size {
      for end in Set.of([start + 1, word.syllables.size]) {
        rest = without(word, start, end)
        if rest.syllables.is_empty() or ends_like_unspoken_a(word, rest) { continue }

        for typed in Set.of(ways_to_type(rest)) {
          tally.add(word, typed, is_fairly_blamed(word, typed, start, end))
        }
      }
    }
  }

  tally.expect_none_missed_in_over(20_000)
}
