// The pairs of letters that learners take for each other, and how to tell each pair apart.
import ./pieces { Letter }
import ./spellings { stands_for }

pub table Lookalike | one: Letter | other: Letter | tell: Str {
  gh_dh             | :gh         | :dh           | "The top bar runs right across gh. In dh it breaks for a small curl."
  m_bh              | :m          | :bh           | "The top bar runs right across m. In bh it breaks for a small curl."
  y_th              | :y          | :th           | "The top bar runs right across y. In th it breaks for a small curl."
  v_b               | :v          | :b            | "The loop of v is empty. The loop of b has a slash through it."
  p_sh              | :p          | :dot_sh       | "The cup of p is empty. The cup of .sh has a slash through it."
  p_ph              | :p          | :ph           | "Nothing follows the stem of p. In ph a hook hangs to its right."
  v_k               | :v          | :k            | "Nothing follows the stem of v. In k a hook hangs to its right."
  k_ph              | :k          | :ph           | "On the left, k has a closed loop and ph has a cup that reaches the top bar."
  p_y               | :p          | :y            | "The left side of p drops straight down. In y it has a kink."
  t_n               | :t          | :n            | "The arm of t bends down into a leg. The arm of n ends in a knot."
  m_n               | :m          | :n            | "The knot of m is tied to the top bar. The knot of n floats free."
  g_m               | :g          | :m            | "The two uprights of g stand apart. In m a crossbar joins them."
  r_s               | :r          | :s            | "The letter r stands alone. In s the same shape is bridged to a stem."
  s_kh              | :s          | :kh           | "A plain bridge leads to the stem of s. In kh there's a loop there."
  ch_j              | :ch         | :j            | "The bowl of ch hangs from a flat arm. In j it swings up on the left like a hook."
  t_th              | :dot_t      | :dot_th       | "The curve of .t is open on the right. In .th it closes into a ring."
  t_dh              | :dot_t      | :dot_dh       | "The curve of .t ends plainly. In .dh it ends in a curl."
  dh_d              | :dot_dh     | :d            | "The curl of .dh stays inside the letter. In d a tail drops below it."
  d_i               | :dot_d      | :i            | "The S shape of .d ends plainly. The vowel i adds a knot and a tail."
  i_jh              | :i          | :jh           | "The vowel i stands alone. In jh the same shape is bridged to a stem."
  d_h               | :dot_d      | :h            | "The letter .d is one S shape. In h a second hook curls beneath it."
  d_r               | :dot_d      | :dot_r        | "There's nothing under .d. In .r the same shape has a dot under it."
  dh_rh             | :dot_dh     | :dot_rh       | "There's nothing under .dh. In .rh the same shape has a dot under it."
  j_z               | :j          | :z            | "There's nothing under j. In z the same shape has a dot under it."
  ph_f              | :ph         | :f            | "There's nothing under ph. In f the same shape has a dot under it."
  k_q               | :k          | :q            | "There's nothing under k. In q the same shape has a dot under it."
  kh_kh             | :kh         | :dot_kh       | "There's nothing under kh. In .kh the same shape has a dot under it."
  g_g               | :g          | :dot_g        | "There's nothing under g. In .g the same shape has a dot under it."
}

pub fn Lookalike.between(one: Letter, other: Letter) -> Lookalike? {
  Lookalike.all.first_where(pair => pair.partner_of(one) == other)
}

pub fn Lookalike.partner_of(self, letter: Letter) -> Letter? {
  if letter == @one { @other } else if letter == @other { @one } else { none }
}

pub fn lookalikes_of(letter: Letter) -> List<Letter> {
  Lookalike.all.filter_map(pair => pair.partner_of(letter))
}

// The lookalike that `shown` was taken for, by a reader who typed `typed` in its place.
pub fn lookalike_seen(shown: Letter, typed: Letter) -> Letter? {
  meant = stands_for(typed) else typed
  if Lookalike.between(shown, meant) is none { none } else { meant }
}

// The letter kh is drawn almost exactly as r followed by v.
pub fn is_kh_in_halves(shown: Letter, typed: [Letter]) -> Bool {
  shown == :kh and typed is [:r, :v] | [:r, :a, :v]
}

test "each pair is listed once, and is found from either side" (pair: Lookalike) {
  expect pair.one != pair.other
  expect Lookalike.between(pair.one, pair.other) == pair
  expect Lookalike.between(pair.other, pair.one) == pair
}
