// How unlikely each slip is. Alignment looks for the cheapest account of an answer, so a slip that
// learners often make costs less than one that they seldom do. Consonants cost more to drop or add
// than vowels, which makes them the anchors that the vowels fall between.
import ./lookalikes { is_kh_in_halves, lookalike_seen }
import ./pieces { Letter, Piece, left_after }
import ./slots { Part }
import ./spellings { as_meant }

const built_in_a_gap = 2
const likely_slip = 3
const vowel_gap = 4
const wrong_consonant = 5
const consonant_gap = 6

// Skipping a cluster is one slip, so it has to cost less than two likely ones.
const skipped_cluster = 2 * likely_slip - 1

// The cost of a consonant that belongs to no slot, together with its own vowel.
pub const stray_syllable_cost = consonant_gap + built_in_a_gap

// An extra syllable with a cluster is one slip too, so it costs less than two stray consonants.
pub const stray_cluster_cost = 2 * consonant_gap - 1

// The most letters that a slip can put in one slot, as when the cluster "pr" is typed "par".
pub fn longest_fill(part: Part) -> Int {
  claim result >= part.letters().size

  if part is :piece(:other_cluster(_)) { 2 * part.letters().size - 1 } else { 3 }
}

// The cost of typing a letter that belongs to no slot, or of leaving one out.
pub fn gap_cost(letter: Letter) -> Int {
  if letter.is_vowel() { vowel_gap } else { consonant_gap }
}

// The result is none if nobody would type these letters for this part.
pub fn fill_cost(part: Part, typed: [Letter]) -> Int? {
  claim (result == 0) == part.accepts(typed)
  claim if result is some(cost) { cost >= 0 }

  if part.accepts(typed) { return 0 }

  match (part, typed) {
    (:built_in_a, []) => built_in_a_gap
    (:piece(:nasal_dot | :chandrabindu), []) => likely_slip
    (:piece(:cluster(_) | :other_cluster(_)), []) => skipped_cluster
    (:piece(:sign(:ri) | :letter(:ri)), _) => ri_cost(typed)
    (_, []) => part.letters().sum(gap_cost)
    (:piece(:nasal_dot | :chandrabindu), [:dot_n]) => likely_slip
    (:piece(:nasal_dot | :chandrabindu), _) => none
    (:piece(piece), _) if piece.is_cluster() => cluster_cost(piece, typed)
    (:piece(:letter(shown)), _) => letter_cost(shown, typed)
    // For the sign "i", that would be its own letter after an extra "r".
    (:piece(:sign(sign)), [:r, :i]) if sign != :i => wrong_consonant
    (_, [letter]) if letter.is_vowel() => likely_slip
    else => none
  }
}

fn letter_cost(shown: Letter, typed: [Letter]) -> Int? {
  if is_kh_in_halves(shown, typed) { return likely_slip }
  [letter] = typed else return none
  if lookalike_seen(shown, letter) is not none { return likely_slip }
  if shown.is_vowel() != letter.is_vowel() { return none }
  if shown.is_vowel() { likely_slip } else { wrong_consonant }
}

// The vowel "ri" is one piece, though it may be heard as "ru" or "ir", or be taken for any vowel.
fn ri_cost(typed: [Letter]) -> Int? {
  match typed {
    [] | [:i] => vowel_gap
    [:r] | [:a, :r, :i] => likely_slip
    [vowel] | [:r, vowel] if vowel.is_vowel() => likely_slip
    [vowel, :r] if vowel.is_vowel() => likely_slip
    else => none
  }
}

// Only a plain "a" can be taken to split a cluster. Any other vowel there was read from a sign,
// which should get the credit for it.
fn cluster_cost(cluster: Piece, typed: [Letter]) -> Int? {
  for at, letter in typed {
    is_inside = 0 < at < typed.size - 1 and not typed[at - 1].is_vowel()
    if letter.is_vowel() and not (letter == :a and is_inside) { return none }
  }

  own = cluster.letters()
  consonants = as_meant(cluster, typed.filter(letter => letter != :a))
  if consonants.size > own.size { return none }
  if typed.has(:a) and not left_after(consonants, own).is_empty() { return none }
  likely_slip + 2 * consonants.count(letter => not own.has(letter))
}
