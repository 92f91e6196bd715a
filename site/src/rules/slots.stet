// A slot is a place in a word that an answer has to fill. Every piece has one, and so does each
// built-in "a", which is typed although nothing is drawn for it.
import ./pieces { Letter, Piece }
import ./spellings { spells_piece }
import ./words { Syllable, Word }

pub type Part = piece(Piece) | built_in_a | unspoken_a
pub data Slot { syllable: Int, part: Part }

pub fn Part.letters(self) -> List<Letter> {
  match self {
    :piece(piece) => piece.letters()
    :built_in_a | :unspoken_a => [:a]
  }
}

pub fn Part.is_base(self) -> Bool { self is :piece(piece) and piece.is_base() }

// Whether this is a consonant's vowel, and not a letter of its own.
pub fn Part.is_vowel(self) -> Bool { self is :piece(:sign(_)) | :built_in_a | :unspoken_a }

pub fn Part.accepts(self, typed: [Letter]) -> Bool {
  claim if typed == @letters() { result }
  claim if result { typed.size <= @letters().size }

  // Only the unspoken vowel may be left off.
  claim if typed.is_empty() { result == (self == :unspoken_a) }

  // Apart from "f" for "ph", no lookalike passes for a letter or a vowel sign.
  claim if self is :piece(:letter(letter)) {
    result == (typed == letter.as_typed() or (letter == :ph and typed == [:f]))
  }

  claim if self is :piece(:sign(sign)) { result == (typed == sign.vowel.as_typed()) }
  claim if self is :piece(:nasal_dot | :chandrabindu) { result == (typed == [:n] or typed == [:m]) }
  claim if self is :built_in_a | :unspoken_a and not typed.is_empty() { result == (typed == [:a]) }

  // A cluster needs both of its consonants, in order and with nothing between them.
  claim if result and self is :piece(:cluster(cluster)) {
    typed is [first, second]
      and undotted(first) == undotted(cluster.first)
      and undotted(second) == undotted(cluster.second)
  }

  claim if result and self is :piece(:other_cluster(_)) {
    typed.size == @letters().size and every at in 0..typed.size {
      undotted(typed[at]) == undotted(@letters()[at]) or (@letters()[at] == :ph and typed[at] == :f)
    }
  }

  match self {
    :piece(piece) => spells_piece(piece, typed)
    :built_in_a => typed is [:a]
    :unspoken_a => typed is [:a] | []
  }
}

spec fn undotted(letter: Letter) -> Letter {
  match letter {
    :dot_sh => :sh
    :dot_n => :n
    else => letter
  }
}

// Whether `letters` spell all of `slots` in turn, with nothing left over.
pub spec fn spells(slots: [Slot], letters: [Letter]) -> Bool {
  if slots.is_empty() { return letters.is_empty() }
  any size in 0..=letters.size {
    slots[0].part.accepts(letters[..size]) and spells(slots[1..], letters[size..])
  }
}

// A word's own letters are always a right answer to it.
pub proof fn own_letters_spell(slots: [Slot], letters: List<Letter>) {
  require letters == slots.flat_map(slot => slot.part.letters())
  claim spells(slots, letters)

  if slots.is_empty() { return }
  spec size = slots[0].part.letters().size
  prove letters == slots[0].part.letters() + slots[1..].flat_map(slot => slot.part.letters())
  own_letters_spell(slots[1..], letters[size..])
}

// Dropping the unspoken final vowel makes no answer right that was wrong, or wrong that was right.
pub proof fn unspoken_a_changes_no_verdict(slots: [Slot], letters: [Letter]) {
  require ends_unspoken(slots)
  require letters.size <= Size.max_items()
  require letters is [.., before, :a] and not before.is_vowel()
  claim spells(slots, letters) == spells(slots, letters[..letters.size - 1])

  spec spoken = slots[..slots.size - 1]
  prove slots == spoken + [slots[slots.size - 1]]
  spells_from_the_end(slots[..slots.size - 2], slots[slots.size - 2], letters)

  // The consonant can't take the final "a", so only the unspoken vowel could have.
  prove not spells(spoken, letters)
}

// `spells` takes the first slot off a word. This takes off the last.
proof fn spells_from_the_end(slots: [Slot], last: Slot, letters: [Letter]) {
  claim spells(slots + [last], letters) == any at in 0..=letters.size {
    spells(slots, letters[..at]) and last.part.accepts(letters[at..])
  }

  if slots.is_empty() { return }
  prove every size in 0..=letters.size {
    spells(slots[1..] + [last], letters[size..]) == any at in 0..=letters.size - size {
      spells(slots[1..], letters[size..][..at]) and last.part.accepts(letters[size..][at..])
    }
  } by {
    spells_from_the_end(slots[1..], last, letters[size..])
  }
}

// The key spells a syllable's base, then its vowel, and then its nasal dot.
spec fn parts_in(syllable: Syllable) -> [Part] {
  vowel: [Part] = match syllable.sign {
    some(sign) => [:piece(:sign(sign))]
    none => if syllable.base.is_vowel_letter() { [] } else { [:built_in_a] }
  }

  nasal: [Part] = if syllable.nasal is some(mark) { [:piece(mark)] } else { [] }
  [Part.piece(syllable.base)] + vowel + nasal
}

spec fn as_written(slot: Slot) -> Part {
  if slot.part == :unspoken_a { :built_in_a } else { slot.part }
}

// Whether the last two slots are a consonant or a cluster, and its unspoken vowel.
pub spec fn ends_unspoken(slots: [Slot]) -> Bool {
  slots is [.., base, last]
    and last.part == :unspoken_a
    and base.part is :piece(piece)
    and piece.is_base()
    and not piece.is_vowel_letter()
}

// The slots come in the order that they're typed, which isn't always the order that they're drawn.
pub fn slots_of(word: Word) -> List<Slot> {
  // The slots have just the word's pieces, and each knows its own syllable.
  claim every piece: Piece {
    if word.has(piece) {
      any slot in result { slot.part == :piece(piece) }
    }
  }

  claim every slot in result {
    0 <= slot.syllable < word.syllables.size
      and if slot.part is :piece(piece) { word.syllables[slot.syllable].has(piece) }
  }

  // Nothing is skipped, repeated or out of order, and only the final vowel is ever optional.
  claim result.map(as_written) == word.syllables.flat_map(parts_in)
  claim word.ends_in_unspoken_a() == ends_unspoken(result)
  claim every index, slot in result {
    if slot.part == :unspoken_a { index == result.size - 1 and word.ends_in_unspoken_a() }
  }

  // A highlight goes by this, so it has to be right even for a piece that's in two syllables.
  claim result.map(slot => slot.syllable) == range_list(0, word.syllables.size)
    .flat_map(index => parts_in(word.syllables[index]).map(_ => index))

  var slots = List<Slot>()
  for index, syllable in word.syllables {
    slots.push(Slot { syllable: index, part: :piece(syllable.base) })
    if syllable.sign is some(sign) {
      slots.push(Slot { syllable: index, part: :piece(:sign(sign)) })
    } else if syllable.has_built_in_a() {
      is_unspoken = index == word.syllables.size - 1 and word.ends_in_unspoken_a()
      slots.push(Slot {
        syllable: index,
        part: if is_unspoken { :unspoken_a } else { :built_in_a },
      })
    }

    if syllable.nasal is some(nasal) { slots.push(Slot { syllable: index, part: :piece(nasal) }) }
  }

  slots
}
