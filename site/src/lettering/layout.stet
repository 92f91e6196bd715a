// Sets a syllable's pieces in their places. This is where the sign for "i" moves to the left of
// its consonant, and the hook for "r" moves to the end of its syllable.
import ../rules/pieces { Piece, Sign }
import ../rules/words { Syllable }
import ./clusters { join }
import ./glyphs { Glyph, dot_at, one_flag, top_hook, two_flags }

// A path that's drawn `x` from the left of its syllable, and the piece that it's part of.
pub data Stroke { piece: Piece, x: Int = 0, path: Text }
pub data Drawing { strokes: List<Stroke>, width: Int }

// A sign that has its own stem takes this much of the top bar.
const sign_width = 34

// A hook for "r" that's pushed aside by a sign needs this much more, to clear the next syllable.
const hook_overhang = 14

// So does a chandrabindu, which is wider.
const moon_overhang = 40

pub fn draw(syllable: Syllable) -> Drawing {
  joined = join(syllable.base)
  var strokes = List<Stroke>(), main_x = if syllable.sign == :i { sign_width } else { 0 }
  for half in joined.halves {
    strokes.push(glyph_stroke(syllable.base, half, main_x))
    main_x += half.width
  }

  strokes.push(glyph_stroke(syllable.base, joined.main, main_x))

  (axis, base_end) = (main_x + joined.main.axis, main_x + joined.main.width)
  var width = base_end
  if syllable.sign is some(sign) {
    (path, extra) = if syllable.base == :letter(:r) and sign is :u | :uu {
      sign_beside_r(sign)
    } else {
      sign_path(sign, axis, base_end, joined.main.foot)
    }

    strokes.push(Stroke { piece: :sign(sign), path })
    width += extra
  }

  last_stem = if syllable.sign is some(:aa | :ii | :o | :au) { base_end + 16 } else { axis }
  if syllable.base.has_r_hook() and syllable.has_vowel_above() {
    strokes.push(Stroke { piece: syllable.base, path: "M{width} 0 h{hook_overhang}" })
    width += hook_overhang
  }

  if syllable.nasal == :chandrabindu
      and (syllable.base.has_r_hook() or syllable.has_vowel_above()) {
    strokes.push(Stroke { piece: syllable.base, path: "M{width} 0 h{moon_overhang}" })
    width += moon_overhang
  }

  Drawing { strokes: strokes + marks_above(syllable, last_stem), width }
}

fn glyph_stroke(piece: Piece, glyph: Glyph, x: Int) -> Stroke {
  bar = if glyph.bar_from < glyph.width { " M{glyph.bar_from} 0 H{glyph.width}" } else { "" }
  Stroke { piece, x, path: "{glyph.path()}{bar}" }
}

// Returns a sign's path, and the room that it needs after its base, which ends at `end`.
fn sign_path(sign: Sign, axis: Int, end: Int, foot: Int) -> (Text, Int) {
  stem = end + 16
  upright = "M{end} 0 h{sign_width} M{stem} 100 V0"
  match sign {
    :aa => (upright, sign_width)
    :i => ("M0 0 h{sign_width} M16 100 V0 C-6 -56 {axis - 22} -58 {axis} 0", 0)
    :ii => ("{upright} C{stem - 6} -58 {axis - 26} -58 {axis} 0", sign_width)
    :u => ("M{axis - 14} {foot + 8} c24 -16 44 16 16 26 c-20 6 -40 -8 -50 -22", 0)
    :uu => ("M{axis} {foot + 33} c-36 8 -36 -30 -6 -30 c18 0 27 16 33 30", 0)
    :ri => ("M{axis} {foot} v4 c-28 0 -28 30 -2 30 q11 0 18 -6", 0)
    :e => (one_flag(axis), 0)
    :ai => (two_flags(axis), 0)
    :o => ("{upright} {one_flag(stem)}", sign_width)
    :au => ("{upright} {two_flags(stem)}", sign_width)
  }
}

// On the letter r alone, these two signs go at its waist and not at its foot.
fn sign_beside_r(sign: Sign) -> (Text, Int) {
  if sign == :u {
    return ("M68 0 H92 M38 47 C60 30 86 44 80 64 C77 75 66 77 59 70", 24)
  }

  ("M68 0 H122 M39 45 C56 40 84 46 84 66 C84 83 62 83 62 66 C62 32 112 30 112 62 q0 14 -10 25", 54)
}

// The hook for "r" and the nasal dot go over the last stem, or to its right if that's crowded.
fn marks_above(syllable: Syllable, last_stem: Int) -> List<Stroke> {
  var marks = List<Stroke>()
  var x = if syllable.has_vowel_above() { last_stem + 17 } else { last_stem }
  if syllable.base.has_r_hook() {
    marks.push(Stroke { piece: syllable.base, path: top_hook(x) })
    x += 10
  }

  if syllable.nasal == :nasal_dot {
    marks.push(Stroke { piece: :nasal_dot, path: dot_at(x, -24) })
  }

  if syllable.nasal == :chandrabindu {
    if x > last_stem { x += 22 }
    marks.push(Stroke {
      piece: :chandrabindu,
      path: "M{x - 21} -40 c4 32 38 32 42 0 {dot_at(x, -42)}",
    })
  }

  marks
}
