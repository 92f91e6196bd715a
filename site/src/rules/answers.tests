import ./helpers { blamed, marked }
import ./pieces { Piece, all_pieces, spell }
import ./slips { Slip }
import ./words { Base, Syllable }

// How an answer is read where the name has no say in it.
fn letters_in(answer: Str) -> List<Letter> { read_answer(Word.of("मन"), answer).letters }

// How a wrong answer is read for a name that has `base` in it.
fn letters_for(base: Base, answer: Str) -> List<Letter> {
  read_answer(Word { syllables: List.filled(3, Syllable { base }) }, answer).letters
}

test "the longest spelling is read first" {
  expect letters_in("chhaayaa") == [:chh, :aa, :y, :aa]
  expect letters_in("pa.thaan") == [:p, :a, :dot_th, :aa, :n]
}

test "capitals, spaces, hyphens and the common other spellings are all accepted" {
  expect letters_in(" Dee-pa K ") == [:d, :ii, :p, :a, :k]
  expect letters_in("Foolwa") == [:f, :uu, :l, :v, :a]
}

test "a space or a hyphen inside a letter's spelling doesn't split the letter" {
  gap = each(" ", "-", "\t", "\u{a0}", "\u{202f}", "\u{3000}", "\u{200b}", "\u{200c}", "\u{feff}")
  expect letters_in("b{gap}ha{gap}arat") == [:bh, :aa, :r, :a, :t]
  expect letters_in("{gap}pa.{gap}tel{gap}") == [:p, :a, :dot_t, :e, :l]
  expect letters_in(gap) fails Refusal.empty
}

test "spaces don't count toward the longest answer" {
  expect letters_in("kamal{" ".repeat(each(40, 10_000))}") == [:k, :a, :m, :a, :l]
  expect letters_in("k ".repeat(40)).size == 40
  expect letters_in("k ".repeat(41)) fails Refusal.too_long
}

test "every capital reads as its small letter" {
  spelling = each(spellings).text
  expect letters_in(spelling.upper_ascii()) == letters_in(spelling)
}

test "every letter's spelling reads back as that letter" (letter: Letter) {
  expect letters_for(:letter(letter), letter.spelling) == letter.as_typed()
}

test "a word's spelling reads back as its letters, wherever two of them meet" {
  base = each(all_pieces.filter(piece => piece.is_base() and not piece.is_vowel_letter()))
  for vowel in Letter.all.filter(letter => letter.is_vowel()) {
    letters = vowel.as_typed() + base.letters() + vowel.as_typed() + [:n] + base.letters()
    expect letters_for(base, spell(letters)) == letters
  }
}

test "what the key doesn't have is refused, and named" {
  expect letters_in("laxmi") fails Refusal.not_in_key('x')
  expect letters_in("ra.m") fails Refusal.not_in_key('.')
  expect letters_in("कमल") fails Refusal.not_in_key('क')
  expect letters_in(" - ") fails Refusal.empty
  expect letters_in("k".repeat(40)).size == 40
  expect letters_in("k".repeat(41)) fails Refusal.too_long
}

test "any text is read or refused" (text: Text) {
  letters = letters_in(text) catch _ { return }
  expect not letters.is_empty()
}

test "an answer is right even where the name's spellings run together" {
  (name, answer) = each(
    ("मुंबई", "mumbaii"),
    ("मुंबई", "Munba-ee"),
    ("लखनऊ", "lakhanauu"),
    ("साहिल", "saahil"),
    ("गएरा", "gaeraa"),
    ("मअन", "maan"),
    ("देएल", "deela"),
    ("कोओम", "koom"),
    ("तेईस", "teees"),
  )
  expect marked(name, answer).outcome() == :right
}

test "a slip in a name whose spellings run together blames only its own piece" {
  expect blamed("मुंबई", "mumbai") == [Piece.letter(:ii)]
  expect blamed("मुंबई", "munvaii") == [Piece.letter(:b)]
  expect blamed("देएल", "deet") == [Piece.letter(:l)]
  expect blamed("कोओम", "voom") == [Piece.letter(:k)]
}

test "a vowel that's missed before an h doesn't cost the letters that it parted" {
  expect blamed("साहिल", "shil") == [Piece.sign(:aa)]
  expect marked("सुबहान", "subhaan").outcome() == :nearly
  expect blamed("साहिल", "shaahil") == [Piece.letter(:s)]
}

test "the spelling that the page gives for any name is right" (word: Word) {
  if word.syllables.is_empty() { return }
  expect marked(word.text(), word.spelling()).outcome() == :right
  if word.ends_in_unspoken_a() {
    expect marked(word.text(), "{word.spelling()}a").outcome() == :right
  }
}

test "a long name's right answer isn't refused, and nor is one with a slip" {
  name = "क्षी".repeat(12)
  expect marked(name, "k.shii".repeat(12)).outcome() == :right
  expect blamed(name, "{"k.shii".repeat(11)}ka.shii") == [Piece.cluster(:ksh)]
  expect read_answer(Word.of(name), "k".repeat(108)).letters.size == 108
  expect read_answer(Word.of(name), "k".repeat(109)) fails Refusal.too_long
}

test "the dotted letters have spellings of their own" {
  (name, answer) = each(
    ("चंडीगढ़", "chan.diiga.rh"),
    ("चंडीगढ़", "chan.diiga.rha"),
    ("ग़ाज़ियाबाद", ".gaaziyaabaad"),
    ("ख़ान", ".khaan"),
    ("इक़बाल", "iqabaal"),
  )
  expect marked(name, answer).outcome() == :right
}

test "f is accepted for ph, but not the other way round, even in a name that has both" {
  expect marked("फातिमा", "faatimaa").outcome() == :right
  expect blamed("फ़ातिमा", "phaatimaa") == [Piece.letter(:f)]
  expect marked("फ़ाफल", each("faafal", "faaphal")).outcome() == :right
  expect blamed("फ़ाफल", each("faafat", "faaphat")) == [Piece.letter(:l)]
  expect blamed("फ़ाफल", each("phaafal", "phaaphal")) == [Piece.letter(:f)]
  expect blamed("वाफुंफ़", "vaafa") == [Piece.letter(:ph), :sign(:u), :nasal_dot]
  expect marked("पल", "fal").marks[0].slip == :lookalike(:p, :ph, :f)
}

test "a slip in a cluster is named by what its f stands for" {
  (name, answer, slip): (Str, Str, Slip) = each(
    ("अफ्सर", "afasar", :cluster_split),
    ("मुज़फ़्फर", "muzafafar", :cluster_split),
    ("मुजफ्फ़र", "mujakfar", :lookalike(:ph, :k, :k)),
    ("क्रम", "fram", :lookalike(:k, :ph, :f)),
    ("फ़िक्र", "fifr", :other_letters),
  )
  expect marked(name, answer).marks.filter_map(mark => mark.slip) == [slip]
}
