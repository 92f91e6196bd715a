// How joined consonants are drawn.
import ../rules/pieces { Cluster, Piece }
import ./glyphs { Glyph, glyph_of, hanging, stemmed }

// A cluster is drawn as its `main` glyph, which takes the signs, with any `halves` before it.
pub data Joined { halves: List<Glyph> = [], main: Glyph }

// One of the shapes that stand in a row in a cluster: a consonant, "ksh" or "gy".
pub data Link { base: Piece, has_r_below: Bool = false }

pub fn join(base: Piece) -> Joined {
  if single_glyph(base) is some(main) { return Joined { main } }

  var links = links_of(base)
  last = links.pop() else panic("a syllable begins with a letter or a cluster")
  Joined { halves: links.map(link => link.half()), main: last.whole() }
}

// The hook for an r that comes first is left to the layout, since the vowel sign decides its place.
pub fn links_of(cluster: Piece) -> List<Link> {
  var links = List<Link>()
  for at, member in cluster.members() {
    if at == 0 and cluster.has_r_hook() { continue }
    if edit links.last() is some(last) and last.take_in(member.piece()) { continue }
    links.push(Link { base: member.piece() })
  }

  links
}

// Returns false if `next` has to be a shape of its own.
fn Link.take_in(edit self, next: Piece) -> Bool {
  if @has_r_below { return false }

  match (@base, next) {
    (:letter(:k), :letter(:dot_sh)) => @base = :cluster(:ksh)
    (:letter(:r | :dot_r | :dot_rh), _) => return false
    (_, :letter(:r)) => @has_r_below = true
    else => return false
  }

  true
}

fn Link.whole(self) -> Glyph {
  glyph = single_glyph(@base) else panic("a link is one shape")
  if not @has_r_below { return glyph }

  if @base is :letter(letter)
      and Cluster.made_of([:consonant(letter), :consonant(:r)]) is some(taught)
      and own_shape(taught) is some(shape) {
    return shape
  }

  if glyph.has_stem { return glyph.with_stroke("M{glyph.axis} 66 l-40 32") }
  if @base == :letter(:h) { return glyph.with_stroke("M48 47 L30 76") }

  // Under a round letter, the "r" slants both ways.
  Glyph { ..glyph.with_stroke("M24 114 L46 96 L68 114"), foot: 114 }
}

pub fn Link.has_half_form(self) -> Bool { @whole().has_stem }

fn Link.half(self) -> Glyph {
  glyph = @whole()
  if not @has_half_form() {
    return glyph.with_stroke("M{glyph.axis - 8} {glyph.foot + 12} q14 2 24 16")
  }

  // These don't reach their stems, so the next letter moves closer.
  overlap = if @base is :letter(:g | :dot_g | :dot_n | :sh) and not @has_r_below { 22 } else { 10 }
  stemless = Glyph { ..glyph, has_stem: false, width: glyph.axis - overlap }
  if not glyph.has_side_hook { return stemless }

  // Without their stems, "k" and "ph" would be "v" and "p". So their hook is cut short instead.
  Glyph {
    ..stemless.with_stroke("M{glyph.axis} 0 V100 m0 -48 c10 -12 28 -12 46 -8"),
    width: glyph.axis + 36,
  }
}

fn single_glyph(base: Piece) -> Glyph? {
  match base {
    :letter(letter) => glyph_of(letter)
    :cluster(cluster) => own_shape(cluster)
    else => none
  }
}

table own_shape(cluster: Cluster) -> Glyph? {
  :tr     => stemmed(70, "M10 32 C30 20 52 32 70 52 L14 86")
  :shr    => stemmed(84, "M8 62 C34 52 54 36 54 17 C54 -8 18 -8 18 17 C18 36 50 52 84 56 L32 94", bar_from: 68)
  :ksh    => stemmed(90, "M90 46 C54 50 18 38 18 15 C18 -8 52 -8 52 15 C52 38 10 42 10 66 C10 88 46 90 54 76 C60 64 42 60 42 74 C42 84 50 96 58 106", bar_from: 70)
  :tt     => stemmed(76, "M6 28 H76 M76 52 H46 C18 52 18 78 40 98")
  :dr     => hanging(52, 80, "{glyph_of(:d).body} M40 78 L8 106", foot: 108)
  :ddh    => hanging(84, 112, "M84 0 V22 C58 20 48 32 48 46 C48 70 82 74 94 64 C103 54 86 46 82 58 C80 70 90 88 98 104 M22 58 C32 54 30 42 20 42 C2 42 2 72 28 72 C8 78 14 104 36 102 C52 100 60 84 62 68", foot: 108)
  :dy     => stemmed(86, "M44 0 V22 H28 C6 22 8 50 32 50 M44 44 C44 58 34 64 20 66 C28 96 68 94 86 70")
  :gy     => stemmed(84, "M84 30 H30 C66 34 64 74 32 76 C10 77 8 58 21 60 C32 63 38 86 52 104")
  :dv     => hanging(84, 112, "M84 0 V22 C58 20 48 32 48 46 C48 70 82 74 94 64 C103 54 86 46 82 58 C80 70 90 88 98 104 M52 59 C28 50 8 64 10 82 C14 108 56 104 62 68", foot: 108)
  :dot_tt => hanging(48, 82, "M48 0 V17 C24 15 12 24 12 36 C12 58 50 60 70 48 M48 56 V70 C24 68 12 77 12 89 C12 111 50 113 70 101", foot: 110)
  else    => none
}
