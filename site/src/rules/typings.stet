// Cuts typed text into a name's own spellings. The text alone can't say where the cuts go, since
// "aii" is "a" and "ii" in one name, and "ai" and "i" in another.
import ./pieces { Letter }
import ./slots { Part, Slot, spells }

// These spellings are common in names, and whoever types one has read the letter correctly.
pub const other_spellings: List<(Text, Letter)> = [("ee", :ii), ("oo", :uu), ("w", :v)]

pub const spellings: List<(Text, Letter)> = other_spellings
  + Letter.all
    .filter(letter => letter.as_typed() == [letter])
    .map(letter => (Text(letter.spelling), letter))

// Some letters, and one way to type them.
data Typing { text: Text = "", letters: List<Letter> = [] }

// The result is none unless `text` is a right answer.
pub fn cut_to_fit(slots: [Slot], text: [u8]) -> List<Letter>? {
  // A cut is found if there's any, and its letters are ones that are marked right.
  claim (result is not none) == can_be_cut(slots, text)
  claim if result is some(letters) { spells(slots, letters) }

  slot = slots.first() else return if text.is_empty() { [] } else { none }
  for typing in right_typings(slot.part) {
    rest = text.strip_prefix(typing.text) else continue
    if cut_to_fit(slots[1..], rest) is some(later) {
      letters = typing.letters + later
      prove letters[..typing.letters.size] == typing.letters
        and spells(slots[1..], letters[typing.letters.size..])
      return letters
    }
  }

  none
}

// Whether `text` is one way to type each of `slots` in turn, with nothing left over.
pub spec fn can_be_cut(slots: [Slot], text: [u8]) -> Bool {
  if slots.is_empty() { return text.is_empty() }
  any typing in right_typings(slots[0].part) {
    text.starts_with(typing.text) and can_be_cut(slots[1..], text[typing.text.size..])
  }
}

fn right_typings(part: Part) -> List<Typing> {
  claim every typing in result { part.accepts(typing.letters) }

  var typings: List<Typing> = [Typing {}]
  for own in part.letters() {
    choices = spellings.filter(((_, letter)) => letter == own or letter == stand_in_for(own))
    typings = typings.flat_map(start => choices.map(((spelling, letter)) => {
      Typing { text: start.text + spelling, letters: start.letters + [letter] }
    }))
  }

  (typings + [Typing {}]).filter(typing => part.accepts(typing.letters))
}

// The letter that some parts accept in the place of `own`.
table stand_in_for(own: Letter) -> Letter? {
  :n      => :m
  :dot_n  => :n
  :dot_sh => :sh
  :ph     => :f
  else    => none
}
