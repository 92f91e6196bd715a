// Chooses which piece the next word is for.
import random { Rng }
import ./drills { Drill, make_drill }
import ./pieces { Cluster, Letter, Piece, Sign }
import ./standings { Standings }
import ./words { Word }

// A new piece is only brought in while fewer than this many are being learned.
const most_at_once = 3

// The build checks this of the list below, which is too long for a proof to look through.
type Course = List<Piece> where has_every_piece(it)

fn has_every_piece(pieces: [Piece]) -> Bool {
  claim if result {
    every piece: Piece { pieces.has(piece) or not piece.is_taught() }
  }

  Letter.all.all(letter => pieces.has(:letter(letter)))
    and Sign.all.all(sign => pieces.has(:sign(sign)))
    and Cluster.all.all(cluster => pieces.has(:cluster(cluster)))
    and pieces.has(:nasal_dot)
    and pieces.has(:chandrabindu)
}

// Common pieces come first. Each lookalike comes after its partner, and each cluster after its
// letters.
pub const teaching_order: Course = [
  :letter(:m), :letter(:n), :letter(:r), :letter(:l), :sign(:aa), :letter(:k), :sign(:ii),
  :letter(:s), :sign(:i), :letter(:p), :letter(:bh), :cluster(:pr), :letter(:t), :sign(:e),
  :letter(:v), :sign(:u), :letter(:d), :letter(:b), :cluster(:st), :letter(:g), :sign(:o),
  :letter(:j), :letter(:a), :cluster(:rm), :letter(:sh), :nasal_dot, :letter(:h), :letter(:y),
  :letter(:dh), :cluster(:tr), :letter(:ch), :letter(:aa), :sign(:uu), :letter(:gh), :cluster(:nd),
  :letter(:kh), :letter(:th), :cluster(:sv), :letter(:dot_t), :letter(:u), :cluster(:shr),
  :sign(:ai), :letter(:dot_d), :letter(:i), :cluster(:ll), :letter(:ph), :cluster(:gr), :sign(:au),
  :letter(:dot_n), :letter(:dot_sh), :cluster(:ksh), :cluster(:nt), :letter(:chh), :cluster(:dr),
  :letter(:dot_th), :cluster(:rg), :letter(:e), :cluster(:mb), :letter(:jh), :cluster(:kr),
  :letter(:ii), :cluster(:ty), :letter(:dot_dh), :cluster(:shn), :letter(:o), :cluster(:rv),
  :cluster(:tt), :letter(:uu), :cluster(:dhy), :letter(:ai), :cluster(:ddh), :letter(:au),
  :cluster(:chchh), :cluster(:dy), :letter(:dot_r), :letter(:dot_rh), :letter(:z), :letter(:f),
  :letter(:q), :letter(:dot_kh), :letter(:dot_g), :sign(:ri), :letter(:ri), :chandrabindu,
  :cluster(:gy), :cluster(:dv), :cluster(:dot_tt),
]

spec fn being_learned(standings: Standings) -> [Piece] {
  teaching_order
    .filter(piece => not standings.is_familiar(piece))
    .filter(piece => standings.has_met(piece))
}

// The weak pieces that are being learned, and the next new one if there's room for it.
pub fn pieces_in_play(standings: Standings) -> List<Piece> {
  claim every piece in result { not standings.is_familiar(piece) }
  claim result.is_empty() == every piece in teaching_order { standings.is_familiar(piece) }
  claim every piece in result {
    standings.has_met(piece) or being_learned(standings).size < 3
  }

  weak = teaching_order.filter(piece => not standings.is_familiar(piece))
  var in_play = weak.filter(piece => standings.has_met(piece))
  if in_play.size < most_at_once
      and weak.first_where(piece => not standings.has_met(piece)) is some(new) {
    in_play.push(new)
  }

  in_play
}

// `last_focus` is passed over if there's any other choice. Once every piece is familiar, those that
// stand lowest are reviewed.
pub fn next_drill(
  standings: Standings,
  last_focus: Piece?,
  recent: [Word],
  edit rng: Rng,
) -> Drill {
  claim result.suits(standings)
  claim if standings.is_familiar(result.focus) {
    every piece: Piece { standings.is_familiar(piece) or not piece.is_taught() }
  }

  // No new piece is brought in while three are being learned.
  claim if not standings.is_familiar(result.focus) and not standings.has_met(result.focus) {
    being_learned(standings).size < 3
  }

  in_play = pieces_in_play(standings)
  choices = if in_play.is_empty() { lowest_standing(standings) } else { in_play }
  others = choices.filter(piece => piece != last_focus)
  pool = if others.is_empty() { choices } else { others }
  make_drill(pool[rng.below(pool.size)], standings, recent, edit rng)
}

fn lowest_standing(standings: Standings) -> List<Piece> {
  lowest = teaching_order.map(piece => standings.level(piece)).min()
  teaching_order.filter(piece => standings.level(piece) == lowest)
}
