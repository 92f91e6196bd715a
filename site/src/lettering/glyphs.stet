// The page draws its own letters, as pen strokes. So it works on a device with no Devanagari font,
// and it can show which strokes of a syllable belong to which piece.
//
// Each path is SVG. The top bar is at y = 0, and the letters hang from it down to y = 100.
import ../rules/pieces { Letter }

// `axis` is where signs attach, and `foot` is how far down. The top bar begins at `bar_from`.
pub data Glyph {
  body: Text,
  axis: Int,
  width: Int,
  has_stem: Bool = false,
  has_side_hook: Bool = false,
  bar_from: Int = 0,
  foot: Int = 100,
}

pub fn Glyph.path(self) -> Text {
  hook = if @has_side_hook { " M{@axis} 52 c12 -20 42 -20 42 4 c0 10 -4 19 -10 27" } else { "" }
  if @has_stem { "{@body}{hook} M{@axis} 0 V100" } else { @body }
}

pub fn Glyph.with_stroke(self, path: Str) -> Glyph { Glyph { ..self, body: "{@body} {path}" } }

// A letter that has an upright stem at `axis`, which its half form goes without.
pub fn stemmed(axis: Int, body: Str, bar_from: Int = 0, right: Int = 18) -> Glyph {
  Glyph { body, axis, width: axis + right, has_stem: true, bar_from }
}

// A letter with a hook to the right of its stem.
fn hooked(axis: Int, body: Str) -> Glyph {
  Glyph { ..stemmed(axis, body, right: 54), has_side_hook: true }
}

pub fn hanging(axis: Int, width: Int, body: Str, foot: Int = 96) -> Glyph {
  Glyph { body, axis, width, foot }
}

// These marks stand on the top bar at x, both in vowel letters and as signs.
pub fn one_flag(x: Int) -> Text { "M{x} 0 c-8 -24 -18 -48 -42 -43" }

pub fn two_flags(x: Int) -> Text {
  "M{x} 0 c-4 -26 -12 -52 -34 -50 M{x - 3} 0 c-12 -18 -26 -30 -47 -23"
}

pub fn top_hook(x: Int) -> Text { "M{x} 0 c-22 -16 -18 -50 12 -42" }

pub fn dot_at(x: Int, y: Int) -> Text { "M{x - 3} {y} a3 3 0 1 0 6 0 a3 3 0 1 0 -6 0" }

// These shapes each appear in several letters.
const a_body = "M14 8 C30 -10 56 2 50 22 C48 32 38 38 28 38 C64 36 64 82 38 82 C22 82 12 66 7 48 M46 42 C58 49 72 48 84 42"

const i_body =
  "M52 0 V23 H28 C8 23 8 46 24 51 C36 44 64 43 64 63 C64 82 36 84 22 80 C6 75 14 62 24 74 L46 106"

const u_body = "M44 0 C68 10 62 40 34 42 C76 38 78 93 46 93 C26 93 14 70 8 46"
const e_body = "M16 0 V36 C16 56 32 64 50 75 C66 85 67 95 59 105 M62 0 V24 C62 38 56 44 45 47"
const p_body = "M15 0 V36 C15 72 48 70 64 52"
const r_body = "M42 0 C51 20 47 51 23 51 C6 51 10 32 20 43 C27 61 40 82 56 98"
const v_body = "M64 36 C50 22 10 23 10 53 C10 81 48 82 64 62"

pub table glyph_of(letter: Letter) -> Glyph {
  :a      => stemmed(84, a_body, bar_from: 68)
  :aa     => stemmed(118, "{a_body} M84 0 V100", bar_from: 68)
  :o      => stemmed(118, "{a_body} M84 0 V100 {one_flag(118)}", bar_from: 68)
  :au     => stemmed(118, "{a_body} M84 0 V100 {two_flags(118)}", bar_from: 68)
  :i      => hanging(52, 78, i_body)
  :ii     => hanging(52, 78, "{i_body} {top_hook(52)}")
  :u      => hanging(44, 82, u_body)
  :uu     => hanging(44, 116, "{u_body} M60 52 C74 36 104 38 104 64 C104 74 100 82 94 88")
  :e      => hanging(62, 80, e_body)
  :ai     => hanging(62, 80, "{e_body} {one_flag(62)}")
  :ri     => stemmed(62, "M8 30 C26 18 46 30 62 50 L12 82 M62 50 C76 54 98 48 98 32 C98 18 80 20 84 34 C86 44 94 52 100 58 C76 64 78 94 106 88", right: 56)
  :k      => hooked(58, "M58 38 C46 24 10 24 10 53 C10 80 44 80 58 60")
  :kh     => stemmed(108, "M36 0 C44 18 42 46 21 46 C5 46 9 28 18 39 C30 80 74 106 108 76 M108 33 C96 21 63 22 63 44 C63 64 96 64 108 50")
  :g      => stemmed(66, "M29 0 V56 C29 72 8 64 8 52 C8 45 16 44 29 44")
  :gh     => stemmed(74, "M24 0 C4 8 6 37 42 36 C10 38 12 79 44 79 C56 79 67 73 74 62")
  :ch     => stemmed(76, "M7 32 H54 M44 32 C14 37 16 77 44 77 C57 77 68 70 76 58")
  :chh    => hanging(72, 104, "M34 19 C4 17 4 49 36 48 C6 53 10 95 50 95 C78 95 93 72 91 49 C89 18 55 21 57 42 C58 52 66 58 76 59 M72 0 V25")
  :j      => stemmed(86, "M86 35 H44 C70 44 67 80 44 80 C25 80 14 58 8 34")
  :jh     => stemmed(100, "{i_body} M62 55 C74 60 88 59 100 52")
  :dot_t  => hanging(50, 82, "M50 0 V30 C22 28 10 44 10 62 C10 93 48 102 72 85")
  :dot_th => hanging(46, 92, "M46 0 V30 C22 30 10 44 10 62 C10 84 26 95 46 95 C66 95 81 84 81 63 C81 46 68 34 46 30")
  :dot_d  => hanging(56, 84, "M56 0 V24 H32 C10 24 11 50 29 54 C43 47 71 49 71 72 C71 101 28 102 8 73")
  :dot_dh => hanging(50, 86, "M50 0 V28 C22 26 10 44 10 62 C10 84 27 95 46 95 C82 95 80 58 57 58 C38 58 36 80 46 95")
  :dot_n  => stemmed(88, "M14 0 V42 C14 76 56 76 56 42 V0")
  :t      => stemmed(66, "M66 38 H38 C6 38 4 68 32 95")
  :th     => stemmed(78, "M27 22 C6 21 7 -2 27 -2 C54 -2 54 41 14 49 C22 83 60 83 78 58", bar_from: 63)
  :d      => hanging(52, 80, "M52 0 V24 C22 22 10 36 10 52 C10 79 48 83 62 71 C71 60 53 51 49 64 C47 74 57 90 66 105", foot: 106)
  :dh     => stemmed(78, "M35 20 C48 15 46 -2 29 -2 C3 -2 3 40 44 39 C12 41 14 81 46 81 C59 81 70 75 78 64", bar_from: 63)
  :n      => stemmed(68, "M68 42 H19 C4 42 6 58 16 64 C29 70 29 54 27 42")
  :p      => stemmed(64, p_body)
  :ph     => hooked(64, p_body)
  :b      => stemmed(64, "{v_body} M24 33 L52 70")
  :bh     => stemmed(82, "M25 24 C4 24 3 -2 23 -2 C36 -2 41 8 41 22 V69 C41 85 19 75 19 63 C19 57 25 56 41 56 H82", bar_from: 63)
  :m      => stemmed(72, "M30 0 V69 C30 85 8 75 8 63 C8 57 14 56 30 56 H72")
  :y      => stemmed(72, "M27 0 C43 16 37 38 10 44 C18 81 54 81 72 58")
  :r      => hanging(42, 68, r_body)
  :l      => stemmed(86, "M86 34 C64 29 53 44 50 63 M52 52 C46 25 8 27 8 56 C8 72 22 86 37 97")
  :v      => stemmed(64, v_body)
  :sh     => stemmed(86, "M36 28 C6 26 6 -2 31 -2 C63 -2 61 60 21 64 C4 65 6 47 17 55 C27 67 37 84 51 98", bar_from: 70)
  :dot_sh => stemmed(64, "{p_body} M17 3 L54 59")
  :s      => stemmed(86, "{r_body} M33 49 C48 61 70 60 86 52")
  :h      => hanging(56, 84, "M56 0 V22 H30 C11 22 11 42 25 49 M52 83 C78 77 75 46 46 46 C2 46 0 90 46 109", foot: 110)
  :dot_r  => dotted(:dot_d, letter)
  :dot_rh => dotted(:dot_dh, letter)
  :z      => dotted(:j, letter)
  :f      => dotted(:ph, letter)
  :q      => dotted(:k, letter)
  :dot_kh => dotted(:kh, letter)
  :dot_g  => dotted(:g, letter)
}

// A letter with no stem has its dot where a sign would hang, so the sign moves down.
fn dotted(plain: Letter, letter: Letter) -> Glyph {
  glyph = glyph_of(plain)
  (x, y) = dot_under(letter)
  Glyph {
    ..glyph,
    body: "{glyph.body} {dot_at(x, y)}",
    foot: if glyph.has_stem { glyph.foot } else { 116 },
  }
}

pub table dot_under(letter: Letter) -> (Int, Int) {
  :dot_r  => (26, 113)
  :dot_rh => (22, 109)
  :z      => (28, 100)
  :f      => (20, 84)
  :q      => (14, 94)
  :dot_kh => (28, 100)
  :dot_g  => (18, 86)
  else    => panic("this letter has no dot")
}
