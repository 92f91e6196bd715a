import random
import ./answers { longest_answer, read_answer }
import ./helpers { TaughtPiece, knowing, marked }
import ./marking { mark }
import ./pieces { Sign, all_pieces }

fn drill_for(wanted: Piece, known: [Piece], seed: u32) -> Drill {
  var rng = random.new(seed)
  make_drill(wanted, knowing(known), [], edit rng)
}

test "even a new reader gets a whole name for any piece" {
  wanted = each(all_pieces)
  drill = drill_for(wanted, [], 1)
  expect drill.focus == wanted and drill.name.word.syllables.size >= 2
  expect drill.name.word.pieces().any(piece => piece != wanted)
}

test "every name is plausible, and its spelling by the key is marked right" (
  wanted: TaughtPiece,
  known: List<Piece>,
  seed: u32,
) {
  word = drill_for(wanted, known, seed).name.word
  expect is_plausible(word) and 2 <= word.syllables.size <= 5
  expect word.pieces().all(piece => piece.is_taught()) and longest_answer(word) == 40
  expect mark(word, read_answer(word, word.spelling())).outcome() == :right
  if word.ends_in_unspoken_a() {
    expect mark(word, read_answer(word, "{word.spelling()}a")).outcome() == :right
  }
}

// Every word that differs from `word` in one consonant or one vowel sign, with the piece it lost.
fn one_piece_off(word: Word, letter: Letter, sign: Sign?) -> List<(Word, Piece)> {
  var variants = List<(Word, Piece)>()
  for at, syllable in word.syllables {
    if syllable.base.is_vowel_letter() { continue }
    is_accepted = syllable.base == :letter(letter) or (syllable.base, letter) == (:letter(:ph), :f)
    if not letter.is_vowel() and not is_accepted {
      var changed = copy word
      changed.syllables[at].base = :letter(letter)
      variants.push((changed, syllable.base))
    }

    // "kri" for "ki" is taken for an imagined "r", which misreadings.tests covers.
    if syllable.sign is some(shown) and sign != shown and not (shown == :i and sign == :ri) {
      var changed = copy word
      changed.syllables[at].sign = sign
      variants.push((changed, :sign(shown)))
    }
  }

  variants
}

test "misreading one piece of a name blames that piece and no other" (
  wanted: TaughtPiece,
  known: List<Piece>,
  seed: u32,
  letter: Letter,
  sign: Sign?,
) {
  word = drill_for(wanted, known, seed).name.word
  for (read_as, lost) in one_piece_off(word, letter, sign) {
    marking = mark(word, read_answer(word, read_as.spelling()))
    blamed = marking.marks.filter(mark => mark.is_misread_piece()).map(mark => mark.piece())
    expect (word.spelling(), read_as.spelling(), blamed)
      == (word.spelling(), read_as.spelling(), [lost])
  }
}

// Every word that differs from `word` in a vowel letter, a cluster or a nasal dot, with the piece
// it lost.
fn other_piece_off(word: Word, other: Base) -> List<(Word, Piece)> {
  var variants = List<(Word, Piece)>()
  for at, syllable in word.syllables {
    is_same_kind = syllable.base.is_vowel_letter() == other.is_vowel_letter()
    if is_same_kind and not syllable.base.is_consonant() and syllable.base != other {
      var changed = copy word
      changed.syllables[at].base = other
      variants.push((changed, syllable.base))
    }

    if syllable.nasal is some(nasal) {
      var changed = copy word
      changed.syllables[at].nasal = none
      variants.push((changed, nasal))
    }
  }

  variants
}

test "misreading a vowel letter or a cluster, or missing the dot, blames that piece and no other" {
  wanted = each(all_pieces.filter(piece => not piece.is_consonant() and piece is not :sign(_)))
  word =
    drill_for(wanted, [:letter(:k), :letter(:t), :sign(:i), :nasal_dot], each(1, 2, 3)).name.word
  for other in all_pieces.filter_map(piece => Base.of(piece)) {
    for (read_as, lost) in other_piece_off(word, other) {
      marking = mark(word, read_answer(word, read_as.spelling()))
      blamed = marking.marks.filter(mark => mark.is_misread_piece()).map(mark => mark.piece())
      expect (word.spelling(), read_as.spelling(), blamed)
        == (word.spelling(), read_as.spelling(), [lost])
    }
  }
}

// The spelling of `word` by someone who reads the sign for "i" at `at` where it's drawn.
fn spelled_with_early_i(word: Word, at: Int) -> Text {
  var spelled = word.syllables.map(syllable => syllable.spelling())
  spelled[at] = "i{Syllable { ..word.syllables[at], sign: none }.spelling()}"
  spelled.join("")
}

test "in any name, an i that's read where it's drawn is the only piece blamed" (
  known: List<Piece>,
  seed: u32,
) {
  word = drill_for(:sign(:i), known, seed).name.word
  for at, syllable in word.syllables {
    if syllable.sign != :i { continue }
    answer = spelled_with_early_i(word, at)
    slips = mark(word, read_answer(word, answer)).marks_to_explain().map(mark => mark.slip)
    expect (word.spelling(), answer, slips) == (word.spelling(), answer, [:drawn_before])
  }
}

test "in any name, dropping a built-in a blames no piece" (
  wanted: TaughtPiece,
  known: List<Piece>,
  seed: u32,
) {
  word = drill_for(wanted, known, seed).name.word
  for at, syllable in word.syllables {
    if not syllable.has_built_in_a() or syllable.nasal is not none { continue }
    var spelled = word.syllables.map(other => other.spelling())
    spelled[at] = syllable.base.spelling()
    expect mark(word, read_answer(word, spelled.join(""))).outcome() != :misread
  }
}

test "no name is dealt in which one slip would run a letter into an h" {
  (text, answer, slipped): (Str, Str, Piece) = each(
    ("दिही", "idhii", Piece.sign(:i)),
    ("ताहुर", "thur", Piece.sign(:aa)),
    ("इहा", ".dhaa", Piece.letter(:i)),
  )
  blamed = all_pieces.filter(piece => marked(text, answer).is_misread(piece))
  expect not is_plausible(Word.of(text)) or blamed == [slipped]
}

test "a reader with no familiar consonant is given a consonant by itself" {
  var standings = Standings(), rng = random.new(1)
  standings.record(marked("मनरल", "kakakak"))
  drill = make_drill(:sign(:ii), standings, [], edit rng)
  expect drill.focus == :letter(:m)
  expect drill.name.word.pieces().all(piece => piece is :letter(:m) | :sign(:aa))
}

test "whatever a reader knows, a name typed by the key is right" (
  wanted: TaughtPiece,
  standings: Standings,
  seed: u32,
) {
  var rng = random.new(seed)
  word = make_drill(wanted, standings, [], edit rng).name.word
  expect is_plausible(word) or word.syllables.size == 1
  expect mark(word, read_answer(word, word.spelling())).outcome() == :right
}

test "if no name can be made from what a reader knows, they get one syllable" {
  // No name begins with the only consonant that this reader is left with.
  var standings = knowing([:letter(:dot_n)]), rng = random.new(1)
  for _ in 0..2 { standings.record(marked("मनरल", "kakakak")) }
  expect make_drill(:sign(:ii), standings, [], edit rng).name.word.text() == "णी"
  expect make_drill(:nasal_dot, standings, [], edit rng).name.word.text() == "णं"
}

test "recent names aren't repeated" {
  var recent = List<Word>(), rng = random.new(1)
  for _ in 0..30 {
    word = make_drill(:letter(:k), Standings(), recent, edit rng).name.word
    expect not recent.has(word)
    recent.push(word)
  }
}
