// What the tests of the rules share.
import json
import random
import ./answers { max_answer_size, read_answer }
import ./drills { Drill, make_drill, plainest_syllable }
import ./interpretations { interpret }
import ./pieces { Letter, Piece }
import ./standings { Standings }
import ./marking { Marking, mark }
import ./words { Word }

pub type TaughtPiece = Piece where it.is_taught()

// No name that's dealt is longer, and marking a very long one is slow.
pub type ShortWord = Word where it.syllables.size <= 5
pub type FewLetters = List<Letter> where it.size <= max_answer_size

pub fn marked(text: Str, answer: Str) -> Marking { mark(read_answer(Word.of(text), answer)) }

// For an answer that's given as letters, which no text need be read as.
pub fn marked_letters(word: Word, letters: List<Letter>) -> Marking {
  mark(interpret(word, [letters]))
}

// The pieces that lose standing by this answer, in the name's order.
pub fn blamed(text: Str, answer: Str) -> List<Piece> {
  marked(text, answer).marks.filter(mark => mark.is_wrong()).filter_map(mark => mark.piece())
}

// A new reader's standings, after they've read each of `known` three times, as the drill would have
// them do. A sign is read on म, so that rises too, and a piece that was lent reaches 4.
pub fn after_learning(known: [Piece]) -> Standings {
  var standings = Standings()
  for piece in known {
    syllable = plainest_syllable(piece, :m)
    for _ in 0..3 {
      standings.record(marked(syllable.text(), syllable.spelling()), :drill)
    }
  }

  standings
}

// Standings of exactly 3 in `pieces`, with no history, so that a gain and a loss both show.
pub fn all_at_three(pieces: [Piece]) -> Standings {
  met = pieces.map(piece => "[{json.encode(piece)}, \{\"level\": 3}]").join(",")
  json.decode<Standings>("\{\"met\": [{met}]}")
}

// The drill for `wanted`, for a reader who has learned `known`.
pub fn drill_for(wanted: Piece, known: [Piece], seed: u32) -> Drill {
  var rng = random.new(seed)
  make_drill(wanted, after_learning(known), [], edit rng)
}

// The answers that a test has tried. It goes on past one that's blamed wrongly, to report them all.
pub data Tally { tried: Int = 0, missed: List<Text> = [] }

pub fn Tally.add(edit self, word: Word, typed: Str, is_blamed_rightly: Bool) {
  @tried += 1
  if not is_blamed_rightly { @missed.push("{word.text()} typed {typed}") }
}

// A test that tried too few would pass without showing anything.
pub fn Tally.expect_none_missed_in_over(self, count: Int) {
  expect @missed == []
  expect @tried > count
}
