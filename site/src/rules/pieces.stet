// The pieces that a word is built from, and how the spelling key writes each of them.
import json { Json }

// A dot goes before each letter that's said with the tongue curled back. Other keys use capitals
// for those, but people begin a name with a capital without meaning anything by it. The dot also
// tells ".kh" and ".g" from their plain letters.
pub table Letter | char: Char | spelling: Str = name {
  a              | 'अ'
  aa             | 'आ'
  i              | 'इ'
  ii             | 'ई'
  u              | 'उ'
  uu             | 'ऊ'
  e              | 'ए'
  ai             | 'ऐ'
  o              | 'ओ'
  au             | 'औ'
  ri             | 'ऋ'
  k              | 'क'
  kh             | 'ख'
  g              | 'ग'
  gh             | 'घ'
  ch             | 'च'
  chh            | 'छ'
  j              | 'ज'
  jh             | 'झ'
  dot_t          | 'ट'        | ".t"
  dot_th         | 'ठ'        | ".th"
  dot_d          | 'ड'        | ".d"
  dot_dh         | 'ढ'        | ".dh"
  dot_n          | 'ण'        | ".n"
  t              | 'त'
  th             | 'थ'
  d              | 'द'
  dh             | 'ध'
  n              | 'न'
  p              | 'प'
  ph             | 'फ'
  b              | 'ब'
  bh             | 'भ'
  m              | 'म'
  y              | 'य'
  r              | 'र'
  l              | 'ल'
  v              | 'व'
  sh             | 'श'
  dot_sh         | 'ष'        | ".sh"
  s              | 'स'
  h              | 'ह'
  dot_r          | 'ड'        | ".r"
  dot_rh         | 'ढ'        | ".rh"
  z              | 'ज'
  f              | 'फ'
  q              | 'क'
  dot_kh         | 'ख'        | ".kh"
  dot_g          | 'ग'        | ".g"
}

// These are written as a plain letter, which is their `char`, with a dot under it.
pub fn Letter.has_dot_below(self) -> Bool {
  self is :dot_r | :dot_rh | :z | :f | :q | :dot_kh | :dot_g
}

pub fn Letter.chars(self) -> List<Char> {
  if @has_dot_below() { [@char, dot_below] } else { [@char] }
}

pub fn Letter.is_vowel(self) -> Bool {
  self is :a | :aa | :i | :ii | :u | :uu | :e | :ai | :o | :au | :ri
}

// The vowel "ri" takes the same keys as "r" and then "i", so an answer holds it as those two.
pub fn Letter.as_typed(self) -> List<Letter> {
  if self == :ri { [:r, :i] } else { [self] }
}

// After a consonant, a vowel is written as a sign. The vowel "a" has none, since it's built in.
pub table Sign | char: Char | vowel: Letter {
  aa           | '\u{093e}' | :aa
  i            | '\u{093f}' | :i
  ii           | '\u{0940}' | :ii
  u            | '\u{0941}' | :u
  uu           | '\u{0942}' | :uu
  e            | '\u{0947}' | :e
  ai           | '\u{0948}' | :ai
  o            | '\u{094b}' | :o
  au           | '\u{094c}' | :au
  ri           | '\u{0943}' | :ri
}

// The ways that two consonants are joined, when no vowel comes between them.
pub type Join = half_letter | r_below | r_above | new_shape

// `first` and `second` are the letters that are typed. Only "gy" is written with others.
pub table Cluster | first: Letter | second: Letter | join: Join {
  st              | :s            | :t             | :half_letter
  sv              | :s            | :v             | :half_letter
  nd              | :n            | :d             | :half_letter
  nt              | :n            | :t             | :half_letter
  mb              | :m            | :b             | :half_letter
  ll              | :l            | :l             | :half_letter
  ty              | :t            | :y             | :half_letter
  dhy             | :dh           | :y             | :half_letter
  chchh           | :ch           | :chh           | :half_letter
  shn             | :dot_sh       | :dot_n         | :half_letter
  pr              | :p            | :r             | :r_below
  kr              | :k            | :r             | :r_below
  gr              | :g            | :r             | :r_below
  dr              | :d            | :r             | :r_below
  rm              | :r            | :m             | :r_above
  rg              | :r            | :g             | :r_above
  rv              | :r            | :v             | :r_above
  tr              | :t            | :r             | :new_shape
  shr             | :sh           | :r             | :new_shape
  ksh             | :k            | :dot_sh        | :new_shape
  tt              | :t            | :t             | :new_shape
  ddh             | :d            | :dh            | :new_shape
  dy              | :d            | :y             | :new_shape
  gy              | :g            | :y             | :new_shape
  dv              | :d            | :v             | :new_shape
  dot_tt          | :dot_t        | :dot_t         | :new_shape
}

pub type Consonant = Letter where not it.is_vowel()

// What a cluster is written with. The key only has the second letter of "gy" as part of that shape.
pub type Member = consonant(Consonant) | gy

pub fn Cluster.members(self) -> List<Member> {
  if self == :gy { [:gy] } else { [:consonant(@first), :consonant(@second)] }
}

pub fn Cluster.made_of(members: [Member]) -> Cluster? {
  Cluster.all.first_where(cluster => cluster.members() == members)
}

pub fn Member.chars(self) -> List<Char> {
  match self {
    :consonant(letter) => letter.chars()
    :gy => ['ज', virama, 'ञ']
  }
}

// The piece that it would be by itself.
pub fn Member.piece(self) -> Piece {
  if self is :consonant(letter) { :letter(letter) } else { :cluster(:gy) }
}

fn joined_chars(members: [Member]) -> List<Char> {
  require 1 <= members.size <= longest_cluster
  claim result == written(members)

  var chars = members[0].chars()
  for at in 1..members.size {
    chars.push(virama)
    chars.append(members[at].chars())
  }

  chars
}

pub spec fn written(members: [Member]) -> [Char] {
  if members.is_empty() { return [] }
  last = members[members.size - 1].chars()
  if members.size == 1 { last } else { written(members[..members.size - 1]) + [virama] + last }
}

fn letters_of(members: [Member]) -> List<Letter> {
  require members.size <= longest_cluster
  claim members.size <= result.size <= 2 * members.size
  claim every letter in result { not letter.is_vowel() }

  var letters = List<Letter>()
  for member in members {
    if member is :consonant(letter) { letters.push(letter) } else { letters.extend([:g, :y]) }
  }

  letters
}

pub const longest_cluster = 4

pub type OtherCluster = List<Member>
  where 2 <= it.size <= longest_cluster
    and letters_of(it).size <= longest_cluster
    and Cluster.made_of(it) is none

pub type Piece =
  | letter(Letter)
  | cluster(Cluster)
  | sign(Sign)
  | nasal_dot
  | chandrabindu
  | other_cluster(OtherCluster)

pub Piece is Json

// Only a pasted name has a piece that isn't taught, and such a piece has no standing.
pub fn Piece.is_taught(self) -> Bool { self is not :other_cluster(_) }

// All the pieces that are taught.
pub const all_pieces: List<Piece> = Letter.all.map(letter => Piece.letter(letter))
  + Sign.all.map(sign => Piece.sign(sign))
  + [Piece.nasal_dot, :chandrabindu]
  + Cluster.all.map(cluster => Piece.cluster(cluster))

// Unicode stores this between the consonants of a cluster. It's never drawn there.
pub const virama = '\u{094d}'
pub const dot_below = '\u{093c}'

// A base can begin a syllable. Every other piece has to be attached to a base.
pub fn Piece.is_base(self) -> Bool { self is :letter(_) or @is_cluster() }

pub fn Piece.is_cluster(self) -> Bool { self is :cluster(_) | :other_cluster(_) }

// A cluster's first "r" is drawn as a hook above the bar.
pub fn Piece.has_r_hook(self) -> Bool { @members() is [:consonant(:r), ..] }

// Only a cluster has any.
pub fn Piece.members(self) -> List<Member> {
  match self {
    :cluster(cluster) => cluster.members()
    :other_cluster(members) => members
    else => []
  }
}

pub fn Piece.is_vowel_letter(self) -> Bool { self is :letter(letter) and letter.is_vowel() }

pub fn Piece.is_consonant(self) -> Bool { self is :letter(letter) and not letter.is_vowel() }

pub fn Piece.is_nasal(self) -> Bool { self is :nasal_dot | :chandrabindu }

pub fn Piece.chars(self) -> List<Char> {
  match self {
    :letter(letter) => letter.chars()
    :cluster(_) | :other_cluster(_) => joined_chars(@members())
    :sign(sign) => [sign.char]
    :nasal_dot => ['\u{0902}']
    :chandrabindu => ['\u{0901}']
  }
}

// The letters that someone types for this piece.
pub fn Piece.letters(self) -> List<Letter> {
  match self {
    :letter(letter) => letter.as_typed()
    :cluster(cluster) => [cluster.first, cluster.second]
    :other_cluster(members) => letters_of(members)
    :sign(sign) => sign.vowel.as_typed()
    :nasal_dot | :chandrabindu => [:n]
  }
}

pub fn Piece.spelling(self) -> Text { spell(@letters()) }

pub fn spell(letters: [Letter]) -> Text { letters.map(letter => letter.spelling).join("") }

// What remains of `letters` when each of `taken` has been struck out once.
pub fn left_after(letters: [Letter], taken: [Letter]) -> List<Letter> {
  var left: List<Letter> = letters
  for letter in taken {
    if left.find(letter) is some(at) { _ = left.remove(at) }
  }

  left
}
