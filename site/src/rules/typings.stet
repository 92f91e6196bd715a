// Cuts typed text into a name's own spellings. The text alone can't say where the cuts go, since
// "aii" is "a" and "ii" in one name, and "ai" and "i" in another.
import ./pieces { Letter }
import ./slots { Part, Slot }

// These spellings are common in names, and whoever types one has read the letter correctly.
pub const other_spellings: List<(Text, Letter)> = [("ee", :ii), ("oo", :uu), ("w", :v), ("f", :ph)]

// The other spellings come first, so that "f" is read as "ph" unless the name has a use for it.
pub const spellings: List<(Text, Letter)> = other_spellings
  + Letter.all
    .filter(letter => letter.as_typed() == [letter])
    .map(letter => (Text(letter.spelling), letter))

// Some letters, and one way to type them.
data Typing { text: Text = "", letters: List<Letter> = [] }

// The result is none unless `text` is a right answer.
pub fn cut_to_fit(slots: [Slot], text: [u8]) -> List<Letter>? {
  slot = slots.first() else return if text.is_empty() { [] } else { none }
  for typing in right_typings(slot.part) {
    rest = text.strip_prefix(typing.text) else continue
    if cut_to_fit(slots[1..], rest) is some(later) { return typing.letters + later }
  }

  none
}

fn right_typings(part: Part) -> List<Typing> {
  var typings: List<Typing> = [Typing {}]
  for own in part.letters() {
    choices = spellings.filter(((_, letter)) => letter == own or letter == stand_in_for(own))
    typings = typings.flat_map(start => choices.map(((spelling, letter)) => {
      Typing { text: start.text + spelling, letters: start.letters + [letter] }
    }))
  }

  (typings + [Typing {}]).filter(typing => part.accepts(typing.letters))
}

// The letter that some parts accept in the place of `own`.
table stand_in_for(own: Letter) -> Letter? {
  :n      => :m
  :dot_n  => :n
  :dot_sh => :sh
  else    => none
}
