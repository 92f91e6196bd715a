// All that's remembered about a reader between visits.
import json { Json }
import ./marking { Marking }
import ./pieces { Piece, all_pieces, spell }
import ./slips { SlipKind }
import ./standings { Standings }

pub data Progress {
  standings: Standings = Standings(),
  names_read: Size = 0,
  names_right: Size = 0,
  names_by_slip: Map<SlipKind, Size> = Map(),
  last_taken_for: Map<Piece, Text> = Map(),
}

pub Progress is Json

// A marked answer, with the standings on either side of it.
pub data Review { marking: Marking, before: Standings, after: Standings }

// The pieces that this answer made familiar.
pub fn Review.newly_familiar(self) -> List<Piece> {
  all_pieces.filter(piece => @after.is_familiar(piece) and not @before.is_familiar(piece))
}

pub fn Progress.record(edit self, marking: Marking) -> Review {
  before = copy @standings
  @standings.record(marking)
  @names_read += 1
  if marking.outcome() == :right { @names_right += 1 }

  marks = marking.marks_to_explain()
  for kind in SlipKind.all {
    if marks.any(mark => mark.slip?.kind() == kind) { @names_by_slip.get_or_insert(kind, 0) += 1 }
  }

  for mark in marks {
    if mark.piece() is some(piece) { @last_taken_for[piece] = spell(mark.fill.typed) }
  }

  Review { marking, before, after: @standings }
}

// The number of names that had this kind of slip.
pub fn Progress.times_slipped(self, kind: SlipKind) -> Size { @names_by_slip.get(kind) else 0 }
