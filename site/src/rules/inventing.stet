// Proposes names. Nothing here is trusted, since drills.stet checks each one before it's shown.
import random { Rng }
import ./endings { Ending, Field }
import ./lookalikes { lookalikes_of }
import ./pieces { Piece, Sign, all_pieces }
import ./standings { Standings, top_level }
import ./words { Base, Nasal, Syllable, Word }

const signs_by_commonness: List<Sign> = Sign.all + [:aa, :aa, :aa, :i, :i, :ii, :u, :e, :o]

pub data Name { word: Word, field: Field }

// Makes up a name from `focus` and familiar pieces.
pub fn propose(focus: Piece, standings: Standings, edit rng: Rng) -> Name {
  ending = choose_ending(focus, standings, edit rng)
  tail = ending.syllables()
  size = if tail.size < 2 and rng.chance(0.4) { 3 } else { 2 }
  var stem = familiar_stem(size, focus, standings, edit rng)
  if not ending.pieces().has(focus) { work_in(focus, edit stem, edit rng) }
  stem[size - 1] = Syllable { base: copy stem[size - 1].base, sign: ending.link }
  Name { word: Word { syllables: stem + tail }, field: ending.field }
}

fn choose_ending(focus: Piece, standings: Standings, edit rng: Rng) -> Ending {
  usable = Ending.all.filter(ending => {
    ending.pieces().all(piece => piece == focus or standings.is_familiar(piece))
  })

  weights = usable.map(ending => if ending.pieces().has(focus) { 3.0 } else { 1.0 })
  usable[rng.weighted(weights) else panic("the bare ending needs no pieces")]
}

fn familiar_stem(size: Size, focus: Piece, standings: Standings, edit rng: Rng) -> List<Syllable> {
  familiar = all_pieces.filter(piece => standings.is_familiar(piece))
  var stem = List<Syllable>()
  for at in 0..size {
    bases = familiar.filter(piece => piece.is_base() and (at == 0 or not piece.is_vowel_letter()))
    weights = bases.map(base => {
      if stem.last() is some(last) and last.base == base {
        0.01
      } else {
        weight_of(base, focus, standings)
      }
    })

    // A reader who has no familiar consonant is given a weak one, which can fill the whole stem.
    base = if rng.weighted(weights) is some(chosen) { bases[chosen] } else { focus }
    stem.push(dress(Base.of(copy base) else :letter(:m), familiar, edit rng))
  }

  stem
}

// The focus's lookalikes come up most, since telling them apart is the skill to be practised.
fn weight_of(base: Piece, focus: Piece, standings: Standings) -> F64 {
  if (focus, base) is (:letter(weak), :letter(letter)) and lookalikes_of(weak).has(letter) {
    return 12.0
  }

  commonness = match base {
    :letter(:k | :t | :d | :n | :p | :m | :r | :l | :v | :s) => 3.0
    :letter(:g | :ch | :j | :dh | :b | :bh | :sh | :h) => 1.5
    else => 0.2
  }

  if standings.level(base) < top_level { 2.0 * commonness } else { commonness }
}

fn dress(base: Base, familiar: [Piece], edit rng: Rng) -> Syllable {
  signs = signs_by_commonness.filter(sign => familiar.has(:sign(sign)))
  has_sign = not base.is_vowel_letter() and rng.chance(0.55)
  sign = if has_sign { rng.choice(signs) } else { none }
  Syllable { base, sign, nasal: choose_nasal(familiar, edit rng) }
}

fn choose_nasal(familiar: [Piece], edit rng: Rng) -> Nasal? {
  if familiar.has(:nasal_dot) and rng.chance(0.08) { return :nasal_dot }
  if familiar.has(:chandrabindu) and rng.chance(0.03) { :chandrabindu } else { none }
}

// The ending takes over the last syllable's vowel, so only a consonant or a cluster can go there.
fn work_in(focus: Piece, edit stem: List<Syllable>, edit rng: Rng) {
  if Base.of(focus) is some(base) {
    if base.is_vowel_letter() {
      stem[0] = Syllable { base }
    } else {
      at = rng.below(stem.size)
      stem[at].base = base
    }

    return
  }

  at = rng.below(stem.size - 1)
  match focus {
    :sign(sign) if not stem[at].base.is_vowel_letter() => stem[at].sign = sign
    :nasal_dot | :chandrabindu => stem[at].nasal = focus
    else => {}
  }
}
