// Marks an answer piece by piece.
import ./alignment { Alignment, Fill, align }
import ./pieces { Letter, Piece }
import ./slips { Slip, diagnose, is_missed_i }
import ./slots { Slot, slots_of, spells, unspoken_a_changes_no_verdict }
import ./words { Word }

pub type Mark { pub readonly fill: Fill, pub readonly slip: Slip? }
  // A slot is marked wrong exactly when the letters that it was given don't spell it.
  claim (@slip is none) == @fill.slot.part.accepts(@fill.typed)

pub data Marking { word: Word, marks: List<Mark>, left_over: List<Letter> }

// An answer is `nearly` right if it gave every piece, but added a letter or slipped at a built-in
// "a".
pub type Outcome = right | nearly | misread

pub fn mark(word: Word, answer: [Letter]) -> Marking {
  // Every piece of the word gets a mark, and nothing else does.
  claim result.word == word
  claim result.marks.map(mark => mark.fill.slot) == slots_of(word)
  claim every piece: Piece { result.has_piece(piece) == word.has(piece) }

  // An answer is marked right if it spells the word, and never otherwise.
  claim (result.outcome() == :right) == spells(slots_of(word), answer)

  proof if word.ends_in_unspoken_a() and answer is [.., before, :a] and not before.is_vowel() {
    unspoken_a_changes_no_verdict(slots_of(word), answer)
  }

  mark_letters(word, without_unspoken_a(word, answer))
}

// Typing the unspoken final vowel changes nothing at all, whatever else is right or wrong.
pub proof fn final_vowel_is_optional(word: Word, answer: List<Letter>, with_vowel: List<Letter>) {
  require word.ends_in_unspoken_a()
  require answer.last() is some(last) and not last.is_vowel()
  require with_vowel == answer + [:a]
  claim if mark(word, with_vowel) returns typed {
    if mark(word, answer) returns left_off { identical(typed, left_off) }
  }
}

fn without_unspoken_a(word: Word, answer: [Letter]) -> [Letter] {
  if word.ends_in_unspoken_a() and answer is [.., before, :a] and not before.is_vowel() {
    return answer[..answer.size - 1]
  }

  answer
}

fn mark_letters(word: Word, letters: [Letter]) -> Marking {
  claim result.word == word
  claim result.marks.map(mark => mark.fill.slot) == slots_of(word)
  claim spells(slots_of(word), letters)
    == (result.left_over.is_empty() and every mark in result.marks { mark.fill.is_exact() })

  alignment = align_answer(slots_of(word), letters)
  var marks = List<Mark>()
  for index, fill in alignment.fills {
    is_right = fill.slot.part.accepts(fill.typed)
    marks.push(Mark { fill, slip: if is_right { none } else { diagnose(alignment, index) } })
  }

  Marking { word, marks, left_over: alignment.left_over }
}

// Parting an early "i" may move the blame for a slip, but mustn't leave an answer with none.
fn align_answer(slots: [Slot], letters: [Letter]) -> Alignment {
  claim result.fills.map(fill => fill.slot) == slots
  claim result.is_exact() == spells(slots, letters)

  as_typed = align(slots, letters)
  parted = align(slots, with_early_i_apart(as_typed))
  if parted.is_exact() { as_typed } else { parted }
}

// An "i" that's typed too early can run into the vowel before it, as when "anil" is typed "ainal".
// That vowel was read correctly, so this gives the answer's letters with the two parted again.
fn with_early_i_apart(alignment: Alignment) -> List<Letter> {
  claim if every fill in alignment.fills { fill.is_exact() } {
    result == alignment.fills.flat_map(fill => fill.strays + fill.typed) + alignment.left_over
  }

  var letters = List<Letter>()
  for index, fill in alignment.fills {
    letters.extend(fill.strays)
    expected = fill.slot.part.letters()
    has_run_together = (expected, fill.typed) is ([:a], [:ai]) | ([:i], [:ii])
    if has_run_together and is_missed_i(alignment.fills, index + 2) {
      letters.extend(expected + [:i])
    } else {
      letters.extend(fill.typed)
    }
  }

  letters + alignment.left_over
}

pub fn Mark.piece(self) -> Piece? {
  if @fill.slot.part is :piece(piece) { piece } else { none }
}

pub fn Mark.is_misread_piece(self) -> Bool { @slip is not none and @piece() is not none }

pub fn Marking.has_piece(self, piece: Piece) -> Bool { @marks.any(mark => mark.piece() == piece) }

pub fn Marking.is_misread(self, piece: Piece) -> Bool {
  claim result == any mark in @marks {
    mark.fill.slot.part == :piece(piece) and not mark.fill.slot.part.accepts(mark.fill.typed)
  }

  @marks.any(mark => mark.piece() == piece and mark.slip is not none)
}

// A misread piece often takes a built-in "a" with it, which isn't then a slip worth reporting.
pub fn Marking.marks_to_explain(self) -> List<Mark> {
  misread = @marks.filter(mark => mark.is_misread_piece())
  if misread.is_empty() { @marks.filter(mark => mark.slip is not none) } else { misread }
}

// All the letters that belong to no slot.
pub fn Marking.strays(self) -> List<Letter> {
  @marks.flat_map(mark => mark.fill.strays) + @left_over
}

pub fn Marking.outcome(self) -> Outcome {
  claim (result == :right)
    == (@left_over.is_empty() and every mark in @marks { mark.fill.is_exact() })

  if @marks.any(mark => mark.is_misread_piece()) { return :misread }
  if @marks.any(mark => mark.slip is not none) or not @strays().is_empty() { return :nearly }
  :right
}
