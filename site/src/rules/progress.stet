// All that's remembered about a reader between visits.
import json { Json }
import ./answers { Refusal, read_answer }
import ./highlights { Span, light_piece }
import ./marking { Marking, mark }
import ./pieces { Letter, Piece, all_pieces, spell }
import ./slips { SlipKind }
import ./slots { slots_of, spells }
import ./spellings { is_missing_from }
import ./standings { Source, Standings }
import ./words { Word }

pub data Progress {
  standings: Standings = Standings(),
  names_read: Size = 0,
  names_right: Size = 0,
  names_by_slip: Map<SlipKind, Size> = Map(),
  last_taken_for: Map<Piece, Text> = Map(),
  last_misread_in: Map<Piece, List<Span>> = Map(),
}

pub Progress is Json

// A marked answer, with the standings on either side of it.
pub data Review { marking: Marking, before: Standings, after: Standings }

// The pieces that this answer made familiar.
pub fn Review.newly_familiar(self) -> List<Piece> {
  all_pieces.filter(piece => @after.is_familiar(piece) and not @before.is_familiar(piece))
}

// Whether this answer made a familiar piece of `word` weak.
pub fn Review.weakens(self, word: Word) -> Bool {
  word.pieces().any(piece => @before.is_familiar(piece) and not @after.is_familiar(piece))
}

// Reads what was typed for `word`, marks it, and moves the standings.
pub fn Progress.record_answer(edit self, word: Word, typed: Str, source: Source) -> Review
    fails Refusal {
  // Only an answer that can't be read is refused, and that changes nothing.
  claim succeeds == (read_answer(word, typed) succeeds)
  claim if fails { identical(self, old self) }

  // The review that the reader sees is of this answer, and of the standings that are kept.
  claim if succeeds {
    identical(result.marking, mark(read_answer(word, typed)))
      and identical(result.before, old @standings)
      and identical(result.after, @standings)
  }

  // A misread piece loses 2, the rest of the word gains 1, and nothing else changes.
  claim if succeeds {
    every piece: Piece {
      if not word.has(piece) or not old @standings.can_move(piece, source) {
        @standings.of(piece) == old @standings.of(piece)
      } else if result.marking.is_misread(piece) {
        @standings.level(piece) == max(old @standings.level(piece) - 2, 0)
      } else {
        @standings.level(piece) == min(old @standings.level(piece) + 1, 4)
      }
    }
  }

  claim if succeeds { @names_read == old @names_read + 1 }

  // A right answer never costs anything, and a wrong one is never counted as right.
  claim if succeeds {
    if spells(slots_of(word), read_answer(word, typed).letters) {
      @names_right == old @names_right + 1 and every piece: Piece {
        if word.has(piece) and old @standings.can_move(piece, source) {
          @standings.level(piece) == min(old @standings.level(piece) + 1, 4)
        }
      }
    } else {
      @names_right == old @names_right
    }
  }

  // Nobody comes to be thought familiar with a consonant that they didn't type.
  claim if succeeds {
    every letter: Letter {
      if word.has(:letter(letter)) and is_missing_from(letter, read_answer(word, typed).letters) {
        not @standings.is_familiar(:letter(letter))
      }
    }
  }

  // A misreading replaces what the piece was taken for and its name together, and nothing else
  // does.
  claim if succeeds {
    every piece: Piece {
      if result.marking.is_misread(piece) and old @standings.can_move(piece, source) {
        @holds_slip(piece, result.marking, source)
      } else {
        @last_taken_for.get(piece) == old @last_taken_for.get(piece)
          and @last_misread_in.get(piece) == old @last_misread_in.get(piece)
      }
    }
  }

  // Nobody is shown a name that they typed correctly, or one that hasn't the piece in it.
  claim every piece, spans in @last_misread_in {
    old @last_misread_in.get(piece) == spans
      or (spans.map(span => span.syllable) == word.syllables
        and word.has(piece)
        and not spells(slots_of(word), read_answer(word, typed).letters))
  }

  // A pasted name may be a real person's, and is never kept.
  claim if source == :pasted {
    every piece, spans in @last_misread_in { old @last_misread_in.get(piece) == spans }
  }

  marking = mark(read_answer(word, typed))
  @count_name(marking)
  @count_slips(marking)
  @keep_misreadings(marking, source)

  before = copy @standings
  @standings.record(marking, source)
  Review { marking, before, after: @standings }
}

// Whether what's kept of `piece`'s last misreading is all from this one answer.
spec fn Progress.holds_slip(self, piece: Piece, marking: Marking, source: Source) -> Bool {
  @last_misread_in.get(piece)
      == if source == :drill { some(light_piece(marking, piece)) } else { none }
    and any slipped in marking.marks {
      slipped.piece() == piece
        and slipped.is_wrong()
        and @last_taken_for.get(piece) == spell(slipped.taken_for())
    }
}

fn Progress.count_name(edit self, marking: Marking) {
  @names_read += 1
  if marking.outcome() == :right { @names_right += 1 }
}

// Each kind of slip counts once for a name, however often it was made.
fn Progress.count_slips(edit self, marking: Marking) {
  marks = marking.marks_to_explain()
  for kind in SlipKind.all {
    if marks.any(slipped => slipped.slip_kinds().has(kind)) {
      @names_by_slip.get_or_insert(kind, 0) += 1
    }
  }
}

// Keeps what each misread piece was taken for, and in which name, if its standing can move.
fn Progress.keep_misreadings(edit self, marking: Marking, source: Source) {
  // `record_answer` claims this too, and its proof takes a long search unless it's said here first.
  claim every piece: Piece {
    if marking.is_misread(piece) and @standings.can_move(piece, source) {
      @holds_slip(piece, marking, source)
    } else {
      @last_taken_for.get(piece) == old @last_taken_for.get(piece)
        and @last_misread_in.get(piece) == old @last_misread_in.get(piece)
    }
  }

  marks = marking.marks_to_explain()
  for at, slipped in marks {
    invariant every piece: Piece {
      if @standings.can_move(piece, source) and any done in marks[..at] { done.piece() == piece } {
        @holds_slip(piece, marking, source)
      } else {
        @last_taken_for.get(piece) == old @last_taken_for.get(piece)
          and @last_misread_in.get(piece) == old @last_misread_in.get(piece)
      }
    }

    if slipped.piece() is some(piece) and @standings.can_move(piece, source) {
      @last_taken_for[piece] = spell(slipped.taken_for())
      match source {
        :drill => @last_misread_in[piece] = light_piece(marking, piece)
        // A pasted name is never saved, and an earlier name wouldn't go with what was just typed.
        :pasted => _ = @last_misread_in.swap_remove(piece)
      }
    }
  }
}

// The number of names that had this kind of slip.
pub fn Progress.times_slipped(self, kind: SlipKind) -> Size { @names_by_slip.get(kind) else 0 }
