// How joined consonants are drawn.
import ../rules/pieces { Cluster }
import ./glyphs { Glyph, glyph_of, hanging, stemmed }

// A cluster is drawn as its `main` glyph, which takes the signs, with any `half` letter before it.
pub data Joined { half: Glyph? = none, main: Glyph }

// The hook for an r that comes first is left to the layout, since the vowel sign decides its place.
pub fn join(cluster: Cluster) -> Joined {
  if own_shape(cluster) is some(main) { return Joined { main } }

  (first, second) = (glyph_of(cluster.first), glyph_of(cluster.second))
  match cluster.join {
    :r_above => Joined { main: second }
    :r_below => Joined { main: Glyph { ..first, body: "{first.body} M{first.axis} 66 l-40 32" } }
    else => Joined {
      half: Glyph { ..first, has_stem: false, width: first.axis - 10 },
      main: second,
    }
  }
}

table own_shape(cluster: Cluster) -> Glyph? {
  :tr     => stemmed(70, "M10 32 C30 20 52 32 70 52 L14 86")
  :shr    => stemmed(84, "M8 62 C34 52 54 36 54 17 C54 -8 18 -8 18 17 C18 36 50 52 84 56 L32 94", bar_from: 68)
  :ksh    => stemmed(90, "M90 46 C54 50 18 38 18 15 C18 -8 52 -8 52 15 C52 38 10 42 10 66 C10 88 46 90 54 76 C60 64 42 60 42 74 C42 84 50 96 58 106", bar_from: 70)
  :tt     => stemmed(76, "M6 28 H76 M76 52 H46 C18 52 18 78 40 98")
  :dr     => hanging(52, 80, "{glyph_of(:d).body} M40 78 L8 106", foot: 108)
  :ddh    => hanging(84, 112, "M84 0 V22 C58 20 48 32 48 46 C48 70 82 74 94 64 C103 54 86 46 82 58 C80 70 90 88 98 104 M22 58 C32 54 30 42 20 42 C2 42 2 72 28 72 C8 78 14 104 36 102 C52 100 60 84 62 68", foot: 108)
  :dy     => stemmed(86, "M44 0 V22 H28 C6 22 8 50 32 50 M44 44 C44 58 34 64 20 66 C28 96 68 94 86 70")
  :gy     => stemmed(84, "M84 30 H30 C66 34 64 74 32 76 C10 77 8 58 21 60 C32 63 38 86 52 104")
  :dv     => hanging(84, 112, "M84 0 V22 C58 20 48 32 48 46 C48 70 82 74 94 64 C103 54 86 46 82 58 C80 70 90 88 98 104 M52 59 C28 50 8 64 10 82 C14 108 56 104 62 68", foot: 108)
  :dot_tt => hanging(48, 82, "M48 0 V17 C24 15 12 24 12 36 C12 58 50 60 70 48 M48 56 V70 C24 68 12 77 12 89 C12 111 50 113 70 101", foot: 110)
  else    => none
}
