// Cuts typed text into a name's own spellings. The text alone can't say where the cuts go, since
// "aii" is "a" and "ii" in one name, and "ai" and "i" in another.
import ./pieces { Letter }
import ./slots { Part, Slot, spells }
import ./spellings { spellings_for }

// Some letters, and one way to type them.
data Typing { text: Text = "", letters: List<Letter> = [] }

// The result is none unless `text` is a right answer.
pub fn cut_to_fit(slots: [Slot], text: [u8]) -> List<Letter>? {
  // A cut is found if there's any, and its letters are ones that are marked right.
  claim (result is not none) == can_be_cut(slots, text)
  claim if result is some(letters) { spells(slots, letters) }

  slot = slots.first() else return if text.is_empty() { [] } else { none }
  for typing in right_typings(slot.part) {
    rest = text.strip_prefix(typing.text) else continue
    if cut_to_fit(slots[1..], rest) is some(later) {
      letters = typing.letters + later
      prove letters[..typing.letters.size] == typing.letters
        and spells(slots[1..], letters[typing.letters.size..])
      return letters
    }
  }

  none
}

// Whether `text` is one way to type each of `slots` in turn, with nothing left over.
pub spec fn can_be_cut(slots: [Slot], text: [u8]) -> Bool {
  if slots.is_empty() { return text.is_empty() }
  any typing in right_typings(slots[0].part) {
    text.starts_with(typing.text) and can_be_cut(slots[1..], text[typing.text.size..])
  }
}

fn right_typings(part: Part) -> List<Typing> {
  claim every typing in result { part.accepts(typing.letters) }

  var typings: List<Typing> = [Typing {}]
  for own in part.letters() {
    choices = spellings_for(own)
    typings = typings.flat_map(start => choices.map(choice => {
      Typing { text: start.text + choice.text, letters: start.letters + [choice.letter] }
    }))
  }

  (typings + [Typing {}]).filter(typing => part.accepts(typing.letters))
}
