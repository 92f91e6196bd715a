import random
import ./answers { longest_answer }
import ./helpers { TaughtPiece, after_learning, blamed, drill_for, marked }
import ./pieces { all_pieces }

test "even a new reader gets a whole name for any piece" {
  wanted = each(all_pieces)
  drill = drill_for(wanted, [], 1)
  expect drill.focus == wanted and drill.name.word.syllables.size >= 2
  expect drill.name.word.pieces().any(piece => piece != wanted)
}

test "every name is plausible, and its spelling by the key is marked right" (
  wanted: TaughtPiece,
  known: List<Piece>,
  seed: u32,
) {
  word = drill_for(wanted, known, seed).name.word
  expect is_plausible(word) and 2 <= word.syllables.size <= 5
  expect word.pieces().all(piece => piece.is_taught()) and longest_answer(word) == 40
  expect marked(word.text(), word.spelling()).outcome() == :right
  if word.ends_in_unspoken_a() {
    expect marked(word.text(), "{word.spelling()}a").outcome() == :right
  }
}

test "no name is dealt in which one slip would run a letter into an h" {
  (text, answer, slipped): (Str, Str, Piece) = each(
    ("दिही", "idhii", Piece.sign(:i)),
    ("ताहुर", "thur", Piece.sign(:aa)),
    ("इहा", ".dhaa", Piece.letter(:i)),
  )
  expect not is_plausible(Word.of(text)) or blamed(text, answer) == [slipped]
}

test "a reader with no familiar consonant is given a consonant by itself" {
  var standings = Standings(), rng = random.new(1)
  standings.record(marked("मनरल", "kakakak"), :drill)
  drill = make_drill(:sign(:ii), standings, [], edit rng)
  expect drill.focus == :letter(:m)
  expect drill.name.word.pieces().all(piece => piece is :letter(:m) | :sign(:aa))
}

test "whatever a reader knows, a name typed by the key is right" (
  wanted: TaughtPiece,
  standings: Standings,
  seed: u32,
) {
  var rng = random.new(seed)
  word = make_drill(wanted, standings, [], edit rng).name.word
  expect is_plausible(word) or word.syllables.size == 1
  expect marked(word.text(), word.spelling()).outcome() == :right
}

test "if no name can be made from what a reader knows, they get one syllable" {
  // No name begins with the only consonant that this reader is left with.
  var standings = after_learning([:letter(:dot_n)]), rng = random.new(1)
  for _ in 0..2 { standings.record(marked("मनरल", "kakakak"), :drill) }
  expect make_drill(:sign(:ii), standings, [], edit rng).name.word.text() == "णी"
  expect make_drill(:nasal_dot, standings, [], edit rng).name.word.text() == "णं"
}

test "recent names aren't repeated" {
  var recent = List<Word>(), rng = random.new(1)
  for _ in 0..30 {
    word = make_drill(:letter(:k), Standings(), recent, edit rng).name.word
    expect not recent.has(word)
    recent.push(word)
  }
}
