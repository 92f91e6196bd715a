// What may be typed for what. The key gives each letter one spelling, in pieces.stet, and every
// other way to type it is in `other_spellings` or `StandIn`. The rest of the page works from those.
//
// `is_missing_from` and the claims on `Part.accepts` give the stand-ins again, as a check on the
// table, so `stet prove` will ask for them to be changed along with it.
import ./pieces { Letter, Piece, left_after }

// The keys that are typed, and the letter that they're read as.
pub data Spelling { text: Text, letter: Letter }

// These are common in names, and whoever types one has read the letter correctly. They spell no
// other letter, so an answer holds just the letter, and shows "w" as "v".
const other_spellings: List<Spelling> = [
  Spelling { text: "ee", letter: :ii },
  Spelling { text: "oo", letter: :uu },
  Spelling { text: "w", letter: :v },
]

// Where a letter is in its piece.
pub type Place = anywhere | in_nasal_mark | after(Letter) | before(Letter)

// A stand-in is a letter of the key that will do for another in some place. An answer keeps it as
// it was typed, since only the piece that it's aligned with says which of the two was meant.
pub table StandIn | typed: Letter | meant: Letter | place: Place {
  f_for_ph        | :f            | :ph           | :anywhere
  // A nasal mark takes its sound from the consonant after it, so names spell it both ways.
  m_for_nasal     | :m            | :n            | :in_nasal_mark
  // Nothing else that's taught is spelled like "ksh" or "shn", so their dots tell us nothing.
  sh_of_ksh       | :sh           | :dot_sh       | :after(:k)
  sh_of_shn       | :sh           | :dot_sh       | :before(:dot_n)
  n_of_shn        | :n            | :dot_n        | :after(:dot_sh)
}

// All that text can be read as.
pub const spellings: List<Spelling> = other_spellings
  + Letter.all
    .filter(letter => letter.as_typed() == [letter])
    .map(letter => Spelling { text: letter.spelling, letter })

// What may be typed for a letter wherever it is, besides its own spelling.
pub const accepted_anywhere: List<Spelling> = other_spellings
  + StandIn.all
    .filter(stand_in => stand_in.place == :anywhere)
    .map(stand_in => Spelling { text: stand_in.typed.spelling, letter: stand_in.meant })

// The spellings of `letter`, and those of its stand-ins, which not every piece accepts.
pub fn spellings_for(letter: Letter) -> List<Spelling> {
  stand_ins = StandIn.all.filter(stand_in => stand_in.meant == letter)
  spellings.filter(spelling => {
    spelling.letter == letter or stand_ins.any(stand_in => stand_in.typed == spelling.letter)
  })
}

// Whether `typed` has each of the piece's letters in turn, or a stand-in for it.
pub fn spells_piece(piece: Piece, typed: [Letter]) -> Bool {
  own = piece.letters()
  typed.size == own.size and every at in 0..own.size {
    typed[at] == own[at]
      or StandIn.all.any(stand_in => stand_in.typed == typed[at] and stand_in.fits(piece, own, at))
  }
}

// Whether this will do for the letter at `at` of `own`, which are the piece's letters.
fn StandIn.fits(self, piece: Piece, own: [Letter], at: Size) -> Bool {
  own[at] == @meant and match @place {
    :anywhere => true
    :in_nasal_mark => piece.is_nasal()
    :after(letter) => own.get(at - 1) == letter
    :before(letter) => own.get(at + 1) == letter
  }
}

// What a wrong answer meant by the letters that it has for a cluster. They may be out of order, so
// each stand-in that the cluster accepts is changed back, wherever it was typed.
pub fn as_meant(cluster: Piece, typed: [Letter]) -> List<Letter> {
  own = cluster.letters()
  var meant: List<Letter> = typed
  for stand_in in StandIn.all {
    if not any at in 0..own.size { stand_in.fits(cluster, own, at) } { continue }

    for at, letter in typed {
      if letter != stand_in.typed { continue }

      // The cluster may have that very letter too, as फ़्फ has "f", and then it means itself. But one
      // that will do anywhere is a stand-in again once the cluster's own have all been typed.
      is_own = if stand_in.place == :anywhere {
        left_after(own, typed[..at]).has(letter)
      } else {
        own.has(letter)
      }

      if not is_own { meant[at] = stand_in.meant }
    }
  }

  meant
}

// The letter that `typed` will do for anywhere, and so may mean even where the name hasn't got it.
pub fn stands_for(typed: Letter) -> Letter? {
  StandIn.all.first_where(
    stand_in => stand_in.place == :anywhere and stand_in.typed == typed
  )?.meant
}

// Whether `letter` is a consonant that's nowhere in `answer`, which may have "f" for "ph".
pub spec fn is_missing_from(letter: Letter, answer: [Letter]) -> Bool {
  not letter.is_vowel() and not answer.has(letter) and not (letter == :ph and answer.has(:f))
}
