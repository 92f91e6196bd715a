// Decides which stretches of a word are highlighted. The page only ever draws a word from spans.
import ./marking { Marking }
import ./pieces { Piece }
import ./slots { Slot }
import ./words { Syllable, Word }

// A span is a whole syllable, so its vowel sign is lit or unlit together with its cluster.
pub data Span { syllable: Syllable, is_lit: Bool }

pub fn unlit(word: Word) -> List<Span> {
  claim result.map(span => span.syllable) == word.syllables
  claim every span in result { not span.is_lit }

  word.syllables.map(syllable => Span { syllable, is_lit: false })
}

// Lights each syllable that has a misread piece in it.
pub fn light_misread(marking: Marking) -> List<Span> {
  claim result.map(span => span.syllable) == marking.word.syllables
  claim every index in 0..result.size {
    result[index].is_lit
      == any mark in marking.marks { mark.fill.slot.syllable == index and mark.is_misread_piece() }
  }

  var spans = List<Span>()
  for index, syllable in marking.word.syllables {
    is_lit = marking.marks.any(mark => mark.fill.slot.syllable == index and mark.is_misread_piece())
    spans.push(Span { syllable, is_lit })
  }

  spans
}

// Lights each syllable where `piece` was misread, whatever became of the other pieces.
pub fn light_piece(marking: Marking, piece: Piece) -> List<Span> {
  claim result.map(span => span.syllable) == marking.word.syllables
  claim every index in 0..result.size {
    result[index].is_lit == any mark in marking.marks {
      mark.fill.slot == Slot { syllable: index, part: :piece(piece) } and mark.is_misread_piece()
    }
  }

  var spans = List<Span>()
  for index, syllable in marking.word.syllables {
    is_lit = marking.marks.any(mark => {
      mark.fill.slot.syllable == index and mark.piece() == piece and mark.is_wrong()
    })

    spans.push(Span { syllable, is_lit })
  }

  spans
}

// These are from Unicode's chart. A browser that's given text which starts with a dependent sign,
// or ends with a virama, draws a dotted circle or a broken cluster.
spec fn is_dependent(char: Char) -> Bool {
  char is '\u{0900}'..='\u{0903}' | '\u{093a}'..='\u{094f}'
}

pub proof fn spans_never_part_a_sign_from_its_cluster(span: Span) {
  spec chars = span.syllable.chars()
  claim chars.size > 0 and not is_dependent(chars[0]) and chars[chars.size - 1] != '\u{094d}'
}
