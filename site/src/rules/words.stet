// A word is a row of syllables, and a syllable holds a base together with all that's attached to
// it.
import ./pieces {
  Cluster, Consonant, Letter, Member, OtherCluster, Piece, Sign, dot_below, virama, written,
}

pub type Base = Piece where it.is_base()
pub type Nasal = Piece where it.is_nasal()

// No value of this type is a vowel sign without its consonant or cluster. So whatever works a
// syllable at a time, as highlighting does, can't pull them apart.
pub data Syllable { base: Base, sign: Sign? = none, nasal: Nasal? = none }
  where sign is none or not base.is_vowel_letter()

pub data Word { syllables: List<Syllable> }

pub fn Syllable.pieces(self) -> List<Piece> {
  claim every piece: Piece { result.has(piece) == @has(piece) }

  var pieces: List<Piece> = [@base]
  if @sign is some(sign) { pieces.push(:sign(sign)) }
  if @nasal is some(nasal) { pieces.push(nasal) }
  pieces
}

pub fn Syllable.has(self, piece: Piece) -> Bool {
  match piece {
    :sign(sign) => @sign == sign
    :nasal_dot | :chandrabindu => @nasal == piece
    else => @base == piece
  }
}

pub fn Syllable.has_built_in_a(self) -> Bool { @sign is none and not @base.is_vowel_letter() }

// Whether its vowel puts something above the bar.
pub fn Syllable.has_vowel_above(self) -> Bool {
  @sign is some(:i | :ii | :e | :ai | :o | :au) or @base is :letter(:ii | :ai | :o | :au)
}

pub fn Syllable.chars(self) -> List<Char> {
  claim result == @pieces().flat_map(piece => piece.chars())

  var chars = @base.chars()
  if @sign is some(sign) { chars.push(sign.char) }
  if @nasal is some(nasal) { chars.append(nasal.chars()) }
  chars
}

pub fn Syllable.text(self) -> Text { @chars().map(char => "{char}").join("") }

pub fn Syllable.spelling(self) -> Text {
  vowel = if @has_built_in_a() { "a" } else { @sign?.vowel.spelling else "" }
  "{@base.spelling()}{vowel}{@nasal?.spelling() else ""}"
}

pub fn Word.pieces(self) -> List<Piece> { @syllables.flat_map(syllable => syllable.pieces()) }

pub fn Word.has(self, piece: Piece) -> Bool { @syllables.any(syllable => syllable.has(piece)) }

pub fn Word.text(self) -> Text { @syllables.map(syllable => syllable.text()).join("") }

// Hindi doesn't say the built-in "a" of a word's last consonant.
pub fn Word.ends_in_unspoken_a(self) -> Bool {
  // Those are the words whose last character is a consonant, from क to ह in Unicode's chart, or
  // the dot under one.
  claim result
    == (@syllables.last() is some(last)
      and last.chars().last() is some('\u{0915}'..='\u{0939}' | '\u{093c}'))

  @syllables.last() is some(last) and last.has_built_in_a() and last.nasal is none
}

// The word as the key spells it, without the unspoken final vowel.
pub fn Word.spelling(self) -> Text {
  full = @syllables.map(syllable => syllable.spelling()).join("")
  if @ends_in_unspoken_a() { full.trim_suffix("a") } else { full }
}

// Why some text can't be broken into pieces.
pub type Flaw = not_in_key(Char) | misplaced_sign(Char) | final_virama | long_cluster

const all_nasals: List<Nasal> = [:nasal_dot, :chandrabindu]

const all_members: List<Member> = Letter.all
    .filter_map(letter => Consonant.of(letter))
    .map(letter => Member.consonant(letter))
  + [:gy]

// Breaks Devanagari text into pieces.
pub fn Word.read(text: Str) -> Word fails Flaw {
  claim if succeeds { result.is_exactly(text) }

  var chars = List<Char>()
  for char in text.chars { chars.push(char) }
  read_chars(chars)
}

// Whether the pieces make up this text, with nothing dropped, added or moved.
pub spec fn Word.is_exactly(self, text: Str) -> Bool {
  @syllables.flat_map(syllable => syllable.chars()).map(char => Int(char)) == utf8_chars(text)
}

// For words that are written in the source.
pub fn Word.of(text: Str) -> Word {
  Word.read(text) catch _ { panic("a word that can't be read") }
}

fn read_chars(chars: [Char]) -> Word fails Flaw {
  claim if succeeds {
    result.syllables.flat_map(syllable => syllable.chars()) == chars
  }

  var at = 0, syllables = List<Syllable>()
  while at < chars.size {
    syllable = first_syllable(chars[at..])
    at += syllable.chars().size
    syllables.push(syllable)
  }

  Word { syllables }
}

// A sign that this syllable can't take is left for the next, which can't begin with it.
fn first_syllable(chars: [Char]) -> Syllable fails Flaw {
  claim if succeeds { result.chars().is_prefix_of(chars) }

  base = first_base(chars)
  var at = base.chars().size
  sign = Sign.all.first_where(sign => chars.get(at) == sign.char and not base.is_vowel_letter())
  if sign is not none { at += 1 }
  Syllable {
    base,
    sign,
    nasal: all_nasals.first_where(nasal => chars[at..].starts_with(nasal.chars())),
  }
}

fn first_base(chars: [Char]) -> Base fails Flaw {
  claim if succeeds { result.chars().is_prefix_of(chars) }

  vowel = Letter.all.first_where(letter => letter.is_vowel() and chars.first() == letter.char)
  if vowel is some(letter) { return :letter(letter) }

  members = first_members(chars)
  if members is [:consonant(letter)] { return :letter(letter) }
  if Cluster.made_of(members) is some(cluster) { return :cluster(cluster) }
  :other_cluster(OtherCluster.of(members) else fail Flaw.long_cluster)
}

// The first consonant, and all those that are joined to it.
fn first_members(chars: [Char]) -> List<Member> fails Flaw {
  claim if succeeds { result.size > 0 and written(result).is_prefix_of(chars) }

  var members: List<Member> = [first_member(chars)]
  var at = members[0].chars().size
  while chars.get(at) == virama {
    invariant members.size > 0 and at <= chars.size and written(members) == chars[..at]

    member = first_member(chars[at + 1..])
    at += 1 + member.chars().size
    members.push(member)
  }

  members
}

// A dotted letter or "gy" begins like a plain letter, and is listed after it.
fn first_member(chars: [Char]) -> Member fails Flaw {
  claim if succeeds { result.chars().is_prefix_of(chars) }

  char = chars.first() else fail Flaw.final_virama
  all_members.last_where(member => chars.starts_with(member.chars())) else fail flaw_of(char)
}

// What's wrong with finding `char` where a consonant is due.
fn flaw_of(char: Char) -> Flaw {
  if Letter.all.any(letter => letter.char == char) { return :misplaced_sign(virama) }

  is_sign = char == virama
    or char == dot_below
    or Sign.all.any(sign => sign.char == char)
    or all_nasals.any(nasal => nasal.chars() == [char])
  if is_sign { :misplaced_sign(char) } else { :not_in_key(char) }
}
