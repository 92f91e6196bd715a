import json
import ./answers { max_answer_size, read_answer }
import ./drills { plainest_syllable }
import ./pieces { Letter, Piece }
import ./standings { Standings }
import ./marking { Marking, mark }
import ./words { Word }

pub type TaughtPiece = Piece where it.is_taught()

// No name that's dealt is longer, and marking a very long one is slow.
pub type ShortWord = Word where it.syllables.size <= 5
pub type FewLetters = List<Letter> where it.size <= max_answer_size

pub fn marked(text: Str, answer: Str) -> Marking {
  word = Word.of(text)
  mark(word, read_answer(word, answer))
}

// The pieces that lose standing by this answer, in the name's order.
pub fn blamed(text: Str, answer: Str) -> List<Piece> {
  marked(text, answer).marks.filter(mark => mark.is_wrong()).filter_map(mark => mark.piece())
}

// A new reader's standings, after reading each of `known` often enough to make it familiar.
pub fn knowing(known: [Piece]) -> Standings {
  var standings = Standings()
  for piece in known {
    syllable = plainest_syllable(piece, :m)
    for _ in 0..3 {
      standings.record(marked(syllable.text(), syllable.spelling()))
    }
  }

  standings
}

pub fn all_at_three(pieces: [Piece]) -> Standings {
  met = pieces.map(piece => "[{json.encode(piece)}, \{\"level\": 3}]").join(",")
  json.decode<Standings>("\{\"met\": [{met}]}")
}
