// A drill is a new word that combines one weak piece with familiar ones.
import random { Rng }
import ./inventing { Name, propose }
import ./pieces { Letter, Piece }
import ./plausible { is_plausible }
import ./standings { Standings }
import ./words { Base, Syllable, Word }

const attempts = 60

pub data Drill { name: Name, focus: Piece }

// Whether the name has the piece that it's for, and otherwise only pieces that the reader knows.
pub spec fn Drill.suits(self, standings: Standings) -> Bool {
  @name.word.has(@focus) and every piece: Piece {
    if @name.word.has(piece) { piece == @focus or standings.is_familiar(piece) }
  }
}

// Makes a word to practise `wanted` with, avoiding the `recent` ones where there's a choice. A
// reader who has no familiar consonant has to begin with one, since the other pieces lean on them.
pub fn make_drill(wanted: Piece, standings: Standings, recent: [Word], edit rng: Rng) -> Drill {
  claim result.suits(standings)
  claim result.focus == wanted
    or (standings.has_met(result.focus) and not standings.is_familiar(result.focus))
  claim if has_familiar_consonant(standings) or wanted.is_consonant() { result.focus == wanted }

  carrier = familiar_consonant(standings)
  focus = if carrier is not none or wanted.is_consonant() { wanted } else { Piece.letter(:m) }
  for attempt in 0..attempts {
    name = propose(focus, standings, edit rng)
    is_fresh = attempt >= attempts / 2 or not recent.has(name.word)
    if is_fresh and has_one_focus(name.word, focus, standings) and is_plausible(name.word) {
      return Drill { name, focus }
    }
  }

  word = Word { syllables: [plainest_syllable(focus, carrier else :m)] }
  Drill { name: Name { word, field: :given_name }, focus }
}

fn has_one_focus(word: Word, focus: Piece, standings: Standings) -> Bool {
  word.has(focus) and word.syllables.all(syllable => {
    syllable.pieces().all(piece => piece == focus or standings.is_familiar(piece))
  })
}

pub fn has_familiar_consonant(standings: Standings) -> Bool {
  familiar_consonant(standings) is not none
}

fn familiar_consonant(standings: Standings) -> Letter? {
  Letter.all.first_where(letter => not letter.is_vowel() and standings.is_familiar(:letter(letter)))
}

// A piece by itself, or on the consonant `carrier` if it can't stand alone.
pub fn plainest_syllable(piece: Piece, carrier: Letter) -> Syllable {
  require not carrier.is_vowel()

  match piece {
    :sign(sign) => Syllable { base: :letter(carrier), sign }
    :nasal_dot | :chandrabindu => Syllable { base: :letter(carrier), nasal: piece }
    else => Syllable { base: piece }
  }
}
