// Misreads names in the ways that learners do, one slip at a time. Each answer is built as
// text, since the letters on either side of a slip can run together when they're read back.
import random
import ./drills { make_drill }
import ./helpers { Tally, TaughtPiece, after_learning, blamed, drill_for, marked }
import ./lookalikes { lookalikes_of }
import ./pieces { Letter, Piece, Sign, all_pieces, spell }
import ./slips { SlipKind }
import ./words { Base, Syllable, Word }

// What a reader typed, and the pieces that they really misread.
data Misreading { typed: Text, pieces: List<Piece> }

// What's typed for one syllable.
data Typing { base: Text, vowel: Text, nasal: Text }

fn typing_of(syllable: Syllable) -> Typing {
  Typing {
    base: syllable.base.spelling(),
    vowel: if syllable.has_built_in_a() { "a" } else { syllable.sign?.vowel.spelling else "" },
    nasal: if syllable.nasal is not none { "n" } else { "" },
  }
}

// The word's spelling, with the syllables at some positions typed differently.
fn typed_with(word: Word, changes: [(Int, Typing)]) -> Text {
  var typings = word.syllables.map(typing_of)
  for (at, typing) in changes { typings[at] = typing }
  typings.map(typing => "{typing.base}{typing.vowel}{typing.nasal}").join("")
}

// A name for every piece, for each of 50 readers who know from a tenth of the key to all of it.
fn dealt_names() -> List<Word> {
  var rng = random.new(5), names = List<Word>()
  for reader in 0..50 {
    standings = after_learning(all_pieces.filter(_ => rng.chance(F64(reader % 10 + 1) / 10.0)))
    for piece in all_pieces {
      names.push(make_drill(piece, standings, [], edit rng).name.word)
    }
  }

  names
}

// These have shapes that no invented name has.
const real_names = """
  मुंबई लखनऊ साहिल देसाई चेन्नई मदुरई रईस सईद भाऊ नईम शोएब गोआ मऊ कोयंबटूर सुबहान अजहर सहाय अख़्तर
  गुप्ता शक्ति अर्जुन लक्ष्मी लक्ष्मण महाराष्ट्र नरेन्द्र शास्त्री मुज़फ़्फ़रपुर ग्वालियर हुड्डा ब्रह्मपुत्र
  मल्होत्रा इस्हाक़ सक्सेना कुलकर्णी चटर्जी विश्वनाथ ज्योत्स्ना वार्ष्णेय पृथ्वी उज्ज्वल इम्फाल स्मृति
  """

// Whether the marking blames just the pieces that were misread, and calls the slip `kind`.
fn is_noticed(word: Word, misreading: Misreading, kind: SlipKind) -> Bool {
  marking = marked(word.text(), misreading.typed)
  word.pieces().all(piece => marking.is_misread(piece) == misreading.pieces.has(piece))
    and marking.marks_to_explain().all(mark => mark.slip_kinds() == [kind])
}

// `misread` gives the ways to slip at one syllable of a word.
fn expect_noticed(kind: SlipKind, misread: fn(Word, Size) -> List<Misreading>) {
  var tally = Tally {}
  for word in dealt_names() + real_names.words().list().map(name => Word.of(name)) {
    for at in 0..word.syllables.size {
      for misreading in misread(word, at) {
        tally.add(word, misreading.typed, is_noticed(word, misreading, kind))
      }
    }
  }

  tally.expect_none_missed_in_over(1000)
}

fn signs_left_out(word: Word, at: Size) -> List<Misreading> {
  sign = word.syllables[at].sign else return []
  own = typing_of(word.syllables[at])
  ["a", ""].map(vowel => Misreading {
    typed: typed_with(word, [(at, Typing { ..own, vowel })]),
    pieces: [:sign(sign)],
  })
}

test "a vowel sign that's passed over is blamed alone, whether or not an a is typed for it" {
  expect_noticed(:left_out, signs_left_out)
}

// The "i" is typed just before its own base, or is given to the consonant before that.
fn signs_read_early(word: Word, at: Size) -> List<Misreading> {
  if word.syllables[at].sign != :i { return [] }

  own = typing_of(word.syllables[at])
  var answers = List<Text>()
  for vowel in ["a", ""] {
    answers.push(typed_with(word, [(at, Typing { ..own, base: "i{own.base}", vowel })]))
    if at > 0 and word.syllables[at - 1].has_built_in_a() {
      before = Typing { ..typing_of(word.syllables[at - 1]), vowel: "i" }
      answers.push(typed_with(word, [(at - 1, before), (at, Typing { ..own, vowel })]))
    }
  }

  answers.map(typed => Misreading { typed, pieces: [:sign(:i)] })
}

test "an i that's read where it's drawn is blamed alone, and is called early" {
  expect_noticed(:drawn_before, signs_read_early)
}

fn lookalikes_taken(word: Word, at: Size) -> List<Misreading> {
  syllable = word.syllables[at]
  :letter(shown) = syllable.base else return []
  own = typing_of(syllable)
  var typings = List<Typing>()
  for other in lookalikes_of(shown) {
    // "f" is accepted for "ph".
    if (shown, other) == (:ph, :f) { continue }

    taken = Typing { ..own, base: other.spelling }
    typings.push(taken)

    // A consonant that's taken for a vowel may lose its built-in "a", and a vowel may gain one.
    if other.is_vowel() and syllable.has_built_in_a() {
      typings.push(Typing { ..taken, vowel: "" })
    }

    if shown.is_vowel() { typings.push(Typing { ..taken, vowel: "a" }) }
  }

  if shown == :kh {
    typings.extend([Typing { ..own, base: "rv" }, Typing { ..own, base: "rav" }])
  }

  typings.map(typing => Misreading {
    typed: typed_with(word, [(at, typing)]),
    pieces: [syllable.base],
  })
}

test "a letter that's taken for any of its lookalikes is blamed alone, and is called that" {
  expect_noticed(:lookalike, lookalikes_taken)
}

// If what's left ends in a built-in "a", that may be typed or left off.
fn syllables_skipped(word: Word, at: Size) -> List<Misreading> {
  rest = Word { syllables: word.syllables[..at] + word.syllables[at + 1..] }
  [typed_with(rest, []), rest.spelling()].map(typed => Misreading {
    typed,
    pieces: word.syllables[at].pieces(),
  })
}

test "a syllable that's skipped is blamed alone, whatever stands beside it" {
  expect_noticed(:left_out, syllables_skipped)
}

// Whether the pieces of the syllables from `start` up to `end` are misread as left out, and no
// others are. A piece that's in the name twice has to be blamed in the right place.
fn blames_just(word: Word, typed: Str, start: Int, end: Int) -> Bool {
  marked(word.text(), typed).marks.filter(mark => mark.piece() is not none).all(mark => {
    is_left_out = start <= mark.fill.slot.syllable < end
    mark.slip_kinds() == if is_left_out { [SlipKind.left_out] } else { [] }
  })
}

test "an answer that stops early is blamed for just the later syllables, wherever it stops" {
  set_time_limit(120s)
  var tally = Tally {}
  for word in dealt_names() + real_names.words().list().map(name => Word.of(name)) {
    for reached in 1..word.syllables.size - 1 {
      start = Word { syllables: word.syllables[..reached] }
      for typed in [typed_with(start, []), start.spelling()] {
        tally.add(word, typed, blames_just(word, typed, reached, word.syllables.size))
      }
    }
  }

  tally.expect_none_missed_in_over(10_000)
}

// Whether skipping the base at `at` could as well be a slip at a neighbour or a nasal dot that has
// the same letter, or its lookalike.
fn is_like_a_neighbour(word: Word, at: Size) -> Bool {
  alike = word.syllables[at].base.letters().flat_map(letter => lookalikes_of(letter) + [letter])
  if word.syllables[at].nasal is not none and alike.has(:n) { return true }
  [at - 1, at + 1].any(beside => {
    word.syllables.get(beside) is some(neighbour)
      and neighbour.pieces().flat_map(piece => piece.letters()).any(letter => alike.has(letter))
  })
}

fn bases_skipped(word: Word, at: Size) -> List<Misreading> {
  if is_like_a_neighbour(word, at) { return [] }

  syllable = word.syllables[at]
  typed = typed_with(word, [(at, Typing { ..typing_of(syllable), base: "" })])

  // The key reads these two as "ii" and "uu", whatever was meant by them.
  if typed.contains("ee") or typed.contains("oo") { return [] }
  [Misreading { typed, pieces: [syllable.base] }]
}

test "a letter or a cluster that's skipped is blamed alone" {
  expect_noticed(:left_out, bases_skipped)
}

// The cluster is split or halved, or its hook for "r" is read where it's drawn.
fn clusters_missed(word: Word, at: Size, dot: Str) -> List<Misreading> {
  syllable = word.syllables[at]
  :cluster(cluster) = syllable.base else return []
  own = typing_of(syllable)

  // Leaving the dots off any other cluster would be a second slip.
  typed_dot = if cluster is :ksh | :shn { dot } else { "." }
  first = cluster.first.spelling.replace(".", typed_dot)
  second = cluster.second.spelling.replace(".", typed_dot)
  var bases: List<Text> = ["{first}a{second}", first, second]
  var around_vowel: List<Text> = ["{first}{own.vowel}{second}"]
  if cluster.join == :r_above {
    bases.extend(["{second}{first}", "{second}a{first}"])
    around_vowel.push("{second}{own.vowel}{first}")
  }

  var typings = bases.map(base => Typing { ..own, base })
  for base in around_vowel {
    for vowel in ["a", ""] { typings.push(Typing { ..own, base, vowel }) }
  }

  typings.map(typing => Misreading {
    typed: typed_with(word, [(at, typing)]),
    pieces: [syllable.base],
  })
}

test "a cluster that's missed is blamed alone, and is called that, with its dots or without" {
  dot = each(".", "")
  expect_noticed(:missed_cluster, (word, at) => clusters_missed(word, at, dot))
}

test "a cluster that isn't taught is blamed alone, wherever it's split and whichever part is missed" {
  var tally = Tally {}
  for name in real_names.words() {
    word = Word.of(name)
    for at, syllable in word.syllables {
      if syllable.base.is_taught() { continue }

      for typing in ways_to_miss(syllable) {
        misreading = Misreading { typed: typed_with(word, [(at, typing)]), pieces: [syllable.base] }
        tally.add(word, misreading.typed, is_noticed(word, misreading, :missed_cluster))
      }
    }
  }

  tally.expect_none_missed_in_over(150)
}

fn ways_to_miss(syllable: Syllable) -> List<Typing> {
  (own, letters) = (typing_of(syllable), syllable.base.letters())
  var typings = List<Typing>()
  for cut in 1..letters.size {
    (before, after) = (spell(letters[..cut]), spell(letters[cut..]))
    for base in ["{before}a{after}", before, after, before + spell(letters[cut + 1..])] {
      typings.push(Typing { ..own, base })
    }

    typings.push(Typing { ..own, base: "{before}{own.vowel}{after}", vowel: "" })
  }

  if syllable.base.has_r_hook() {
    typings.push(Typing { ..own, base: spell(letters[1..]), vowel: "{own.vowel}r" })
  }

  typings
}

fn signs_imagined(word: Word, at: Size) -> List<Misreading> {
  syllable = word.syllables[at]
  if not syllable.has_built_in_a() { return [] }

  // After the last consonant, "ri" is an extra syllable, as "ro" is. Before the letter "ii" it's
  // unclear, since "riii" may as well begin with the extra syllable "rii".
  is_ri_clear = word.syllables.get(at + 1) is some(next) and next.base != :letter(:ii)
  signs = Sign.all.filter(sign => sign != :ri or is_ri_clear)
  signs.map(sign => Misreading {
    typed: typed_with(word, [(at, Typing { ..typing_of(syllable), vowel: sign.vowel.spelling })]),
    pieces: [syllable.base],
  })
}

test "a vowel sign that isn't there blames just the letter or cluster that it was seen on" {
  set_time_limit(120s)
  expect_noticed(:imagined, signs_imagined)
}

// An extra consonant is typed before the base or after it. One after a vowel letter would touch the
// next base too, so it's tried as being before that.
fn consonants_imagined(word: Word, at: Size, extra: Str) -> List<Misreading> {
  syllable = word.syllables[at]
  own = typing_of(syllable)
  var bases: List<Text> = ["{extra}{own.base}"]
  if not syllable.base.is_vowel_letter() { bases.push("{own.base}{extra}") }
  bases.map(base => Misreading {
    typed: typed_with(word, [(at, Typing { ..own, base })]),
    pieces: [syllable.base],
  })
}

test "a consonant that isn't there blames just the letter or cluster that it touches" {
  set_time_limit(120s)
  extra = each("r", "n", "y")
  expect_noticed(:imagined, (word, at) => consonants_imagined(word, at, extra))
}

test "a syllable that isn't there blames nothing, wherever it's typed" {
  set_time_limit(120s)
  extra = each("ra", "ji", "tru")
  expect_noticed(:imagined, (word, at) => {
    own = typing_of(word.syllables[at])
    var answers: List<Text> = [typed_with(word, [(at, Typing { ..own, nasal: own.nasal + extra })])]
    if at == 0 { answers.push("{extra}{word.spelling()}") }
    answers.map(typed => Misreading { typed, pieces: [] })
  })
}

// The name and the answer are on both sides, so that a failure shows them.
fn expect_blamed_alone(word: Word, read_as: Word, lost: Piece) {
  (name, answer) = (word.text(), read_as.spelling())
  expect (name, answer, blamed(name, answer)) == (name, answer, [lost])
}

// Every word that differs from `word` in one consonant or one vowel sign, with the piece it lost.
fn one_piece_off(word: Word, letter: Letter, sign: Sign?) -> List<(Word, Piece)> {
  var variants = List<(Word, Piece)>()
  for at, syllable in word.syllables {
    if syllable.base.is_vowel_letter() { continue }
    is_accepted = syllable.base == :letter(letter) or (syllable.base, letter) == (:letter(:ph), :f)
    if not letter.is_vowel() and not is_accepted {
      var changed = copy word
      changed.syllables[at].base = :letter(letter)
      variants.push((changed, syllable.base))
    }

    // "kri" for "ki" is taken for an imagined "r", as in `consonants_imagined`.
    if syllable.sign is some(shown) and sign != shown and not (shown == :i and sign == :ri) {
      var changed = copy word
      changed.syllables[at].sign = sign
      variants.push((changed, :sign(shown)))
    }
  }

  variants
}

test "misreading one piece of a name blames that piece and no other" (
  wanted: TaughtPiece,
  known: List<Piece>,
  seed: u32,
  letter: Letter,
  sign: Sign?,
) {
  word = drill_for(wanted, known, seed).name.word
  for (read_as, lost) in one_piece_off(word, letter, sign) {
    expect_blamed_alone(word, read_as, lost)
  }
}

// Every word that differs from `word` in a vowel letter, a cluster or a nasal dot, with the piece
// it lost.
fn other_piece_off(word: Word, other: Base) -> List<(Word, Piece)> {
  var variants = List<(Word, Piece)>()
  for at, syllable in word.syllables {
    is_same_kind = syllable.base.is_vowel_letter() == other.is_vowel_letter()
    if is_same_kind and not syllable.base.is_consonant() and syllable.base != other {
      var changed = copy word
      changed.syllables[at].base = other
      variants.push((changed, syllable.base))
    }

    if syllable.nasal is some(nasal) {
      var changed = copy word
      changed.syllables[at].nasal = none
      variants.push((changed, nasal))
    }
  }

  variants
}

test "misreading a vowel letter or a cluster, or missing the dot, blames that piece and no other" {
  wanted = each(all_pieces.filter(piece => not piece.is_consonant() and piece is not :sign(_)))
  word =
    drill_for(wanted, [:letter(:k), :letter(:t), :sign(:i), :nasal_dot], each(1, 2, 3)).name.word
  for other in all_pieces.filter_map(piece => Base.of(piece)) {
    for (read_as, lost) in other_piece_off(word, other) { expect_blamed_alone(word, read_as, lost) }
  }
}

// The spelling of `word` by someone who reads the sign for "i" at `at` where it's drawn.
fn spelled_with_early_i(word: Word, at: Int) -> Text {
  var spelled = word.syllables.map(syllable => syllable.spelling())
  spelled[at] = "i{Syllable { ..word.syllables[at], sign: none }.spelling()}"
  spelled.join("")
}

test "in any name, an i that's read where it's drawn is the only piece blamed" (
  known: List<Piece>,
  seed: u32,
) {
  word = drill_for(:sign(:i), known, seed).name.word
  for at, syllable in word.syllables {
    if syllable.sign != :i { continue }
    answer = spelled_with_early_i(word, at)
    slips = marked(word.text(), answer).marks_to_explain().map(mark => mark.slip)
    expect (word.spelling(), answer, slips) == (word.spelling(), answer, [:drawn_before])
  }
}

test "in any name, dropping a built-in a blames no piece" (
  wanted: TaughtPiece,
  known: List<Piece>,
  seed: u32,
) {
  word = drill_for(wanted, known, seed).name.word
  for at, syllable in word.syllables {
    if not syllable.has_built_in_a() or syllable.nasal is not none { continue }
    var spelled = word.syllables.map(other => other.spelling())
    spelled[at] = syllable.base.spelling()
    expect marked(word.text(), spelled.join("")).outcome() != :misread
  }
}

// No rule asks for this blame, so if a guess gets better, change README.md's table and this test.
test "the guesses that README.md lists cost the pieces that it says" {
  (name, answer, costs): (Str, Str, Text) = each(
    ("गम्बा", "mbii", "g mb aa"),
    ("पार्वती", "paavantii", "rv t"),
    ("कमल", "kanmal", "m"),
    ("शर्मा", "sharmaan", ""),
    ("नेरेश", "neesh", "e r e"),
    ("राजइंदर", "raajiindar", "i"),
    ("कुंअर", "kuna", "a r"),
  )
  expect blamed(name, answer).map(piece => piece.spelling()).join(" ") == costs
}
