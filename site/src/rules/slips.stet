// Works out what kind of slip put the wrong letters in a slot.
import ./alignment { Alignment, Fill }
import ./lookalikes { is_kh_in_halves, lookalike_seen }
import ./pieces { Letter, Piece, left_after }
import ./spellings { as_meant, stands_for }

pub type Slip =
  | left_out
  | other_letters
  // `typed` is `taken_for`, or else a stand-in for it.
  | lookalike(shown: Letter, taken_for: Letter, typed: Letter)
  | kh_in_halves
  | drawn_before
  | cluster_split
  | cluster_halved(missed: List<Letter>)
  | cluster_reversed
  // The last three are slips at a built-in "a", which isn't a piece and has no standing. But an
  // imagined sign costs the letter or cluster that it was seen on, which imagined.stet works out.
  | a_dropped
  | sign_imagined
  | took_next_sign

// The slips as they're named and counted for the reader.
pub type SlipKind =
  | lookalike
  | drawn_before
  | missed_cluster
  | left_out
  | other_letters
  | built_in_a
  | imagined

pub fn Slip.kind(self) -> SlipKind {
  match self {
    :lookalike(_, _, _) | :kh_in_halves => :lookalike
    :drawn_before => :drawn_before
    :cluster_split | :cluster_halved(_) | :cluster_reversed => :missed_cluster
    :left_out => :left_out
    :other_letters => :other_letters
    :a_dropped | :took_next_sign => :built_in_a
    :sign_imagined => :imagined
  }
}

// Explains the fill at `index`, which its slot doesn't accept.
pub fn diagnose(alignment: Alignment, index: Int) -> Slip {
  fills = alignment.fills
  typed = fills[index].typed
  match fills[index].slot.part {
    :piece(_) if is_early_i(fills, index) => :drawn_before
    :piece(:sign(_)) if typed is [] | [:a] => :left_out
    :piece(_) if typed.is_empty() => :left_out
    :piece(:letter(shown)) => letter_slip(shown, typed)
    :piece(cluster) if cluster.is_cluster() => cluster_slip(cluster, alignment, index)
    :piece(_) => :other_letters
    _ if typed.is_empty() => :a_dropped
    _ if takes_next_sign(fills, index) => :took_next_sign
    else => :sign_imagined
  }
}

// Whether the built-in "a" at `index` was typed as the "i" that the next syllable is missing.
pub fn takes_next_sign(fills: [Fill], index: Size) -> Bool {
  fills.get(index)?.typed == [:i] and is_missed_i(fills, next_vowel_at(fills, index))
}

// Whether the slot at `index` is a sign for "i" that wasn't typed in its place.
fn is_missed_i(fills: [Fill], index: Int) -> Bool {
  fills.get(index) is some(fill) and fill.slot.part == :piece(:sign(:i)) and fill.typed != [:i]
}

// The sign for "i" is drawn to the left of its base. Someone who reads it there types it just
// before the base, or gives it to the consonant before.
pub fn is_early_i(fills: [Fill], sign_index: Int) -> Bool {
  if not is_missed_i(fills, sign_index) { return false }
  if fills[sign_index - 1].strays.has(:i) { return true }
  any index, before in fills {
    next_vowel_at(fills, index) == sign_index and before.typed == [:i] and not before.is_accepted()
  }
}

// From the vowel at `index`, the next syllable's vowel is past any nasal dot, and then a base.
fn next_vowel_at(fills: [Fill], index: Int) -> Int {
  if fills.get(index + 1)?.slot.part is some(:piece(:nasal_dot | :chandrabindu)) {
    index + 3
  } else {
    index + 2
  }
}

fn letter_slip(shown: Letter, typed: [Letter]) -> Slip {
  if is_kh_in_halves(shown, typed) { return :kh_in_halves }
  if typed is [letter] and lookalike_seen(shown, letter) is some(taken_for) {
    return :lookalike(shown, taken_for, letter)
  }

  :other_letters
}

fn cluster_slip(cluster: Piece, alignment: Alignment, index: Int) -> Slip {
  own = cluster.letters()
  typed = alignment.fills[index].typed.filter(letter => not letter.is_vowel())
  meant = as_meant(cluster, typed)
  if meant == own { return :cluster_split }

  missed = left_after(own, meant)
  if missed.is_empty() { return :cluster_reversed }
  if left_after(meant, own).is_empty() {
    // The rest of the cluster may have been typed after its vowel.
    later = as_meant(cluster, alignment.strays_before(index + 2))
    if not left_after(missed, later).is_empty() { return :cluster_halved(missed) }
    return if own.starts_with(meant) { :cluster_split } else { :cluster_reversed }
  }

  // The letters of "gy" aren't drawn, so they can't be taken for their lookalikes.
  at = own.common_prefix(meant).size
  is_one_off = meant.size == own.size and meant[at + 1..] == own[at + 1..]
  if not is_one_off or not cluster.members().any(member => member.piece() == :letter(own[at])) {
    return :other_letters
  }

  // A stand-in that the name has as a letter of its own may have been carried over from there, as
  // in "fifr" for फ़िक्र, so it doesn't show that the reader saw the letter that it stands for.
  if stands_for(meant[at]) is not none and has_letter(alignment.fills, meant[at]) {
    return :other_letters
  }

  taken_for = lookalike_seen(own[at], meant[at]) else return :other_letters
  :lookalike(own[at], taken_for, typed[at])
}

fn has_letter(fills: [Fill], letter: Letter) -> Bool {
  fills.any(fill => fill.slot.part.letters().has(letter))
}
