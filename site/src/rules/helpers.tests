import ./answers { read_answer }
import ./drills { plainest_syllable }
import ./pieces { Piece }
import ./standings { Standings }
import ./marking { Marking, mark }
import ./words { Word }

pub fn marked(word: Str, answer: Str) -> Marking { mark(Word.of(word), read_answer(answer)) }

// A new reader's standings, after reading each of `known` often enough to make it familiar.
pub fn knowing(known: [Piece]) -> Standings {
  var standings = Standings()
  for piece in known {
    syllable = plainest_syllable(piece, :m)
    for _ in 0..3 {
      standings.record(marked(syllable.text(), syllable.spelling()))
    }
  }

  standings
}
