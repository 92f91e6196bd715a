// How well the reader knows each piece.
import json { Json }
import ./marking { Marking }
import ./pieces { Piece, all_pieces }

pub const top_level = 4
pub const familiar_level = 3
pub type Level = Int where 0 <= it <= top_level

// A word needs familiar pieces to go with its weak one, so a new reader is lent these.
pub const starter_pieces: List<Piece> = [
  :letter(:m), :letter(:n), :letter(:r), :letter(:l), :sign(:aa),
]

// `times_right` and `times_misread` count words, however often the piece came up in each.
pub data Standing { level: Level, times_right: Size = 0, times_misread: Size = 0 }

pub type Standings { met: Map<Piece, Standing> = Map() }
pub Standings is Json

pub fn Standings.new() -> Standings { Standings {} }

pub fn Standings.of(self, piece: Piece) -> Standing {
  @met.get(piece)
    else Standing { level: if starter_pieces.has(piece) { familiar_level } else { 0 } }
}

pub fn Standings.level(self, piece: Piece) -> Level { @of(piece).level }

pub fn Standings.is_familiar(self, piece: Piece) -> Bool {
  claim result == (@level(piece) >= 3)

  @level(piece) >= familiar_level
}

pub fn Standings.familiar_count(self) -> Int { all_pieces.count(piece => @is_familiar(piece)) }

pub fn Standings.has_met(self, piece: Piece) -> Bool { @met.has(piece) }

pub fn Standings.is_introduced(self, piece: Piece) -> Bool {
  @has_met(piece) or starter_pieces.has(piece)
}

// Where a name came from.
pub type Source = drill | pasted

// A pasted name doesn't bring in a new piece, so that the course keeps its pace.
pub fn Standings.can_move(self, piece: Piece, source: Source) -> Bool {
  claim result
    == (piece is not :other_cluster(_)
      and (source == :drill or @met.has(piece) or piece is :letter(:m | :n | :r | :l) | :sign(:aa)))

  piece.is_taught() and (source == :drill or @is_introduced(piece))
}

// Each piece moves once. One that comes up twice, and is misread either time, counts as misread.
pub fn Standings.record(edit self, marking: Marking, source: Source) {
  // A misread piece loses standing, if it has any to lose, and is no longer familiar.
  claim every piece: Piece {
    if marking.is_misread(piece) and old @can_move(piece, source) {
      @level(piece) == max(old @level(piece) - 2, 0) and not @is_familiar(piece)
    }
  }

  // The rest of the word earns credit.
  claim every piece: Piece {
    if marking.has_piece(piece) and not marking.is_misread(piece) and old @can_move(piece, source) {
      @level(piece) == min(old @level(piece) + 1, top_level)
    }
  }

  // Nothing happens to a piece that wasn't in the word.
  claim every piece: Piece { marking.has_piece(piece) or @of(piece) == old @of(piece) }

  // Nor to one that can't move, and no piece is ever met in a pasted name unless it was lent.
  claim every piece: Piece { old @can_move(piece, source) or @of(piece) == old @of(piece) }
  claim every piece: Piece { piece.is_taught() or @has_met(piece) == old @has_met(piece) }
  claim every piece: Piece {
    source == :drill or @is_introduced(piece) == old @is_introduced(piece)
  }

  before = copy self
  for at, mark in marking.marks {
    invariant every done in marking.marks[..at] {
      if done.piece() is some(moved)
          and before.can_move(moved, source)
          and not marking.is_misread(moved) {
        @level(moved) == min(before.level(moved) + 1, top_level)
      }
    }

    piece = mark.piece() else continue
    if not before.can_move(piece, source) { continue }
    @met[piece] = before.of(piece).after(marking.is_misread(piece))
  }
}

fn Standing.after(self, is_misread: Bool) -> Standing {
  if is_misread {
    return Standing { ..self, level: max(@level - 2, 0), times_misread: @times_misread + 1 }
  }

  Standing { ..self, level: min(@level + 1, top_level), times_right: @times_right + 1 }
}
