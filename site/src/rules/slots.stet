// A slot is a place in a word that an answer has to fill. Every piece has one, and so does each
// built-in "a", which is typed although nothing is drawn for it.
import ./pieces { Letter, Piece }
import ./words { Word }

pub type Part = piece(Piece) | built_in_a | unspoken_a
pub data Slot { syllable: Int, part: Part }

pub fn Part.letters(self) -> List<Letter> {
  match self {
    :piece(piece) => piece.letters()
    :built_in_a | :unspoken_a => [:a]
  }
}

pub fn Part.accepts(self, typed: [Letter]) -> Bool {
  match self {
    :unspoken_a => typed is [] | [:a]
    // The dot takes its sound from the consonant after it, so names spell it both ways.
    :piece(:nasal_dot) => typed is [:n] | [:m]
    // No other cluster is spelled like these two, so their dots tell us nothing.
    :piece(:cluster(:ksh)) => typed is [:k, :dot_sh | :sh]
    :piece(:cluster(:shn)) => typed is [:dot_sh | :sh, :dot_n | :n]
    else => typed == @letters()
  }
}

// The slots come in the order that they're typed, which isn't always the order that they're drawn.
pub fn slots_of(word: Word) -> List<Slot> {
  var slots = List<Slot>()
  for index, syllable in word.syllables {
    slots.push(Slot { syllable: index, part: :piece(syllable.base) })
    if syllable.sign is some(sign) {
      slots.push(Slot { syllable: index, part: :piece(:sign(sign)) })
    } else if syllable.has_built_in_a() {
      is_unspoken = index == word.syllables.size - 1 and word.ends_in_unspoken_a()
      slots.push(Slot {
        syllable: index,
        part: if is_unspoken { :unspoken_a } else { :built_in_a },
      })
    }

    if syllable.is_nasal {
      slots.push(Slot { syllable: index, part: :piece(:nasal_dot) })
    }
  }

  slots
}
