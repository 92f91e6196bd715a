// Marks an answer piece by piece.
import ./alignment { Alignment, Fill }
import ./imagined { Imagined, adds_to_base, imagined_at, shows_something_extra }
import ./interpretations { Interpretation, keeps_letters }
import ./pieces { Letter, Piece }
import ./slips { Slip, SlipKind, diagnose }
import ./slots { slots_of, spells }
import ./spellings { is_missing_from }
import ./words { Word }

// A letter or cluster is misread if it has a slip, or if something was imagined on it.
pub type Mark {
  pub readonly fill: Fill,
  pub readonly slip: Slip?,
  pub readonly imagined: Imagined?,
}
  // A slot has a slip exactly when the letters that it was given don't spell it.
  claim (@slip is none) == @fill.slot.part.accepts(@fill.typed)
  claim @imagined is none or @fill.slot.part.is_base()

pub data Marking { word: Word, marks: List<Mark>, left_over: List<Letter> }

// An answer is `nearly` right if no piece was misread, but it has extra letters or dropped a
// built-in "a".
pub type Outcome = right | nearly | misread

pub fn mark(read: Interpretation) -> Marking {
  spec word = read.word
  spec answer = read.letters

  // Every piece of the word gets a mark, and nothing else does.
  claim result.word == word
  claim result.marks.map(mark => mark.fill.slot) == slots_of(word)
  claim every piece: Piece { result.has_piece(piece) == word.has(piece) }

  // An answer is marked right if it spells the word, and never otherwise.
  claim (result.outcome() == :right) == spells(slots_of(word), answer)

  // The marks hold what was typed, in order, apart from an unspoken final vowel.
  claim keeps_letters(result.letters(), answer, word)

  // However the answer is aligned, a consonant that's nowhere in it doesn't pass as read.
  claim every letter: Letter {
    if word.has(:letter(letter)) and is_missing_from(letter, answer) {
      result.is_misread(:letter(letter))
    }
  }

  // An answer with an imagined sign or cluster is never nearly right.
  claim every index in 0..result.marks.size {
    if adds_to_base(result.fills(), result.left_over, index) { result.outcome() == :misread }
  }

  // A piece whose own letters were typed is only misread if something extra was typed too.
  claim every mark in result.marks {
    mark.imagined is none or shows_something_extra(result.fills(), result.left_over)
  }

  Marking { word: read.word, marks: marks_for(read.alignment), left_over: read.alignment.left_over }
}

// Typing the unspoken final vowel changes nothing at all, whatever else is right or wrong.
pub proof fn final_vowel_is_optional(answer: Interpretation, with_vowel: Interpretation) {
  require with_vowel.word == answer.word and answer.word.ends_in_unspoken_a()
  require answer.letters.last() is some(last) and not last.is_vowel()
  require with_vowel.letters == answer.letters + [:a]
  claim if mark(with_vowel) returns typed {
    if mark(answer) returns left_off { identical(typed, left_off) }
  }
}

fn marks_for(alignment: Alignment) -> List<Mark> {
  claim result.map(mark => mark.fill) == alignment.fills
  claim every mark in result {
    mark.imagined is none or shows_something_extra(alignment.fills, alignment.left_over)
  }

  claim every index in 0..result.size {
    if adds_to_base(alignment.fills, alignment.left_over, index) {
      any mark in result { mark.is_misread_piece() }
    }
  }

  // This follows from the first claim, but without it `mark` isn't proved to keep the letters.
  claim result.flat_map(mark => mark.fill.strays + mark.fill.typed)
    == alignment.fills.flat_map(fill => fill.strays + fill.typed)

  var marks = List<Mark>()
  for index, fill in alignment.fills {
    marks.push(Mark {
      fill,
      slip: if fill.is_accepted() { none } else { diagnose(alignment, index) },
      imagined: imagined_at(alignment, index),
    })
  }

  marks
}

pub fn Mark.piece(self) -> Piece? {
  if @fill.slot.part is :piece(piece) { piece } else { none }
}

pub fn Mark.is_wrong(self) -> Bool { @slip is not none or @imagined is not none }

pub fn Mark.is_misread_piece(self) -> Bool {
  claim result
    == (@fill.slot.part is :piece(_)
      and (not @fill.slot.part.accepts(@fill.typed) or @imagined is not none))

  @is_wrong() and @piece() is not none
}

pub fn Mark.slip_kinds(self) -> List<SlipKind> {
  var kinds = List<SlipKind>()
  if @slip is some(slip) { kinds.push(slip.kind()) }
  if @imagined is not none { kinds.push(:imagined) }
  kinds
}

// The letters that were typed for this slot, together with any that were imagined on it.
pub fn Mark.taken_for(self) -> List<Letter> {
  imagined = @imagined else return @fill.typed
  consonants = imagined.before + @fill.typed + imagined.after
  if imagined.vowel is some(vowel) { consonants + [vowel] } else { consonants }
}

spec fn Marking.fills(self) -> [Fill] { @marks.map(mark => mark.fill) }

spec fn Marking.letters(self) -> [Letter] {
  @marks.flat_map(mark => mark.fill.strays + mark.fill.typed) + @left_over
}

pub fn Marking.has_piece(self, piece: Piece) -> Bool { @marks.any(mark => mark.piece() == piece) }

pub fn Marking.is_misread(self, piece: Piece) -> Bool {
  claim result == any mark in @marks {
    mark.fill.slot.part == :piece(piece)
      and (not mark.fill.slot.part.accepts(mark.fill.typed) or mark.imagined is not none)
  }

  @marks.any(mark => mark.piece() == piece and mark.is_wrong())
}

// The copy of `piece` that its change in standing is shown under: the first that was misread, or
// else the first.
pub fn Marking.deciding_mark(self, piece: Piece) -> Mark? {
  // A loss is never shown under a copy that's ticked, or a gain under one that's crossed.
  claim (result is not none) == @has_piece(piece)
  claim if result is some(mark) {
    mark.piece() == piece and mark.is_wrong() == @is_misread(piece)
  }

  is_misread = @is_misread(piece)
  @marks.first_where(mark => mark.piece() == piece and mark.is_wrong() == is_misread)
}

// A misread piece often takes a built-in "a" with it, which isn't then a slip worth reporting.
pub fn Marking.marks_to_explain(self) -> List<Mark> {
  claim every mark in result { @marks.has(mark) and mark.is_wrong() }
  claim every piece: Piece {
    @is_misread(piece) == any mark in result { mark.piece() == piece }
  }

  misread = @marks.filter(mark => mark.is_misread_piece())
  if misread.is_empty() { @marks.filter(mark => mark.slip is not none) } else { misread }
}

// All the letters that belong to no slot.
pub fn Marking.strays(self) -> List<Letter> {
  @marks.flat_map(mark => mark.fill.strays) + @left_over
}

pub fn Marking.outcome(self) -> Outcome {
  claim (result == :right)
    == (@left_over.is_empty()
      and every mark in @marks { mark.fill.is_exact() and mark.imagined is none })

  // The reader is never told that no piece was misread while one loses standing.
  claim (result == :misread) == any piece: Piece { @is_misread(piece) }

  if @marks.any(mark => mark.is_misread_piece()) { return :misread }
  if @marks.any(mark => mark.slip is not none) or not @strays().is_empty() { return :nearly }
  :right
}
