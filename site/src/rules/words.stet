// A word is a row of syllables, and a syllable holds a base together with all that's attached to
// it.
import json { Json }
import ./pieces { Cluster, Letter, Piece, Sign, dot_below, virama }

pub type Base = Piece where it.is_base()
pub type Nasal = Piece where it.is_nasal()

// No value of this type is a vowel sign without its consonant or cluster. So whatever works a
// syllable at a time, as highlighting does, can't pull them apart.
pub data Syllable { base: Base, sign: Sign? = none, nasal: Nasal? = none }
  where sign is none or not base.is_vowel_letter()

pub data Word { syllables: List<Syllable> }
pub Word is Json

pub fn Syllable.pieces(self) -> List<Piece> {
  claim every piece: Piece { result.has(piece) == @has(piece) }

  var pieces: List<Piece> = [@base]
  if @sign is some(sign) { pieces.push(:sign(sign)) }
  if @nasal is some(nasal) { pieces.push(nasal) }
  pieces
}

pub fn Syllable.has(self, piece: Piece) -> Bool {
  match piece {
    :sign(sign) => @sign == sign
    :nasal_dot | :chandrabindu => @nasal == piece
    else => @base == piece
  }
}

pub fn Syllable.has_built_in_a(self) -> Bool { @sign is none and not @base.is_vowel_letter() }

pub fn Syllable.has_r_hook(self) -> Bool { @base is :cluster(cluster) and cluster.join == :r_above }

// Whether its vowel puts something above the bar.
pub fn Syllable.has_vowel_above(self) -> Bool {
  @sign is some(:i | :ii | :e | :ai | :o | :au) or @base is :letter(:ii | :ai | :o | :au)
}

pub fn Syllable.chars(self) -> List<Char> {
  claim result == @pieces().flat_map(piece => piece.chars())

  var chars = @base.chars()
  if @sign is some(sign) { chars.push(sign.char) }
  if @nasal is some(nasal) { chars.append(nasal.chars()) }
  chars
}

pub fn Syllable.text(self) -> Text { @chars().map(char => "{char}").join("") }

pub fn Syllable.spelling(self) -> Text {
  vowel = if @has_built_in_a() { "a" } else { @sign?.vowel.spelling else "" }
  "{@base.spelling()}{vowel}{@nasal?.spelling() else ""}"
}

pub fn Word.pieces(self) -> List<Piece> { @syllables.flat_map(syllable => syllable.pieces()) }

pub fn Word.has(self, piece: Piece) -> Bool { @syllables.any(syllable => syllable.has(piece)) }

pub fn Word.text(self) -> Text { @syllables.map(syllable => syllable.text()).join("") }

// Hindi doesn't say the built-in "a" of a word's last consonant.
pub fn Word.ends_in_unspoken_a(self) -> Bool {
  // Those are the words whose last character is a consonant, from क to ह in Unicode's chart, or
  // the dot under one.
  claim result
    == (@syllables.last() is some(last)
      and last.chars().last() is some('\u{0915}'..='\u{0939}' | '\u{093c}'))

  @syllables.last() is some(last) and last.has_built_in_a() and last.nasal is none
}

// The word as the key spells it, without the unspoken final vowel.
pub fn Word.spelling(self) -> Text {
  full = @syllables.map(syllable => syllable.spelling()).join("")
  if @ends_in_unspoken_a() { full.trim_suffix("a") } else { full }
}

// Breaks Devanagari text into pieces. The result is none if it has a piece that isn't taught here.
pub fn Word.read(text: Str) -> Word? {
  var rest = text, syllables = List<Syllable>()
  while not rest.is_empty() { syllables.push(try read_syllable(edit rest)) }
  Word { syllables }
}

// For words that are written in the source.
pub fn Word.of(text: Str) -> Word { Word.read(text) else panic("a piece that isn't taught") }

fn read_syllable(edit rest: Str) -> Syllable? {
  base = try read_base(edit rest)
  sign = Sign.all.first_where(sign => rest.starts_with("{sign.char}"))
  if sign is not none {
    if base.is_vowel_letter() { return none }
    _ = rest.next_char()
  }

  Syllable { base, sign, nasal: read_nasal(edit rest) }
}

fn read_nasal(edit rest: Str) -> Nasal? {
  if skip_char(edit rest, Piece.nasal_dot.chars()[0]) { return :nasal_dot }
  if skip_char(edit rest, Piece.chandrabindu.chars()[0]) { :chandrabindu } else { none }
}

fn read_base(edit rest: Str) -> Base? {
  if rest.strip_prefix("ज्ञ") is some(after) {
    rest = after
    return :cluster(:gy)
  }

  first = try read_letter(edit rest)
  if not skip_char(edit rest, virama) { return :letter(first) }
  second = try read_letter(edit rest)
  :cluster(
    try Cluster.all.first_where(
      known => known != :gy and known.first == first and known.second == second
    )
  )
}

fn read_letter(edit rest: Str) -> Letter? {
  char = try rest.next_char()
  has_dot = skip_char(edit rest, dot_below)
  Letter.all.first_where(letter => letter.char == char and letter.has_dot_below() == has_dot)
}

fn skip_char(edit rest: Str, char: Char) -> Bool {
  rest = rest.strip_prefix("{char}") else return false
  true
}
