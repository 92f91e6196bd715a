// What the page says about each piece.
import ../lettering/clusters { links_of }
import ../rules/pieces { Cluster, Letter, Piece, Sign }
import ../rules/spellings { StandIn }

const other_nasal = StandIn.m_for_nasal.typed.spelling

pub fn kind_of(piece: Piece) -> Str {
  match piece {
    :letter(letter) => if letter.is_vowel() { "vowel letter" } else { "consonant" }
    :cluster(_) | :other_cluster(_) => "cluster"
    :sign(_) => "vowel sign"
    :nasal_dot => "nasal dot"
    :chandrabindu => "chandrabindu"
  }
}

// No two taught pieces have the same title, though some share a spelling.
pub fn title_of(piece: Piece) -> Text { "{kind_of(piece)} {piece.spelling()}" }

pub fn tip_for(piece: Piece) -> Text {
  match piece {
    :letter(letter) if letter.is_vowel() =>
      "This form begins a word, or follows another vowel. It sounds like {sound_of(letter)}."
    :letter(letter) if letter.has_dot_below() => dotted_tip(letter)
    :letter(letter) if letter.spelling.starts_with(".") =>
      "It sounds like {sound_of(letter)}, with the tongue curled back. Type the dot too."
    :letter(letter) => "It sounds like {sound_of(letter)}."
    :cluster(:gy) => "It's “j” fused with a rare nasal letter, and the whole shape is read as “gy”."
    :cluster(cluster) => cluster_tip(cluster)
    :other_cluster(_) => other_cluster_tip(piece)
    :sign(sign) => "{sign_tip(sign)} It sounds like {sound_of(sign.vowel)}."
    :nasal_dot =>
      "A dot above the bar adds “n” after the vowel. You may type “{other_nasal}” for it too."
    :chandrabindu =>
      "A dot in a crescent makes the vowel nasal. Type “n” after the vowel, or “{other_nasal}”."
  }
}

fn dotted_tip(letter: Letter) -> Text {
  plain = Letter.all.first_where(other => other.char == letter.char) else panic("no plain letter")
  tip = "It's “{plain.spelling}” with a dot under it, and sounds like {sound_of(letter)}."
  if letter.spelling.starts_with(".") { "{tip} Type the dot too." } else { tip }
}

fn cluster_tip(cluster: Cluster) -> Text {
  (first, second) = (cluster.first.spelling, cluster.second.spelling)
  match cluster.join {
    :half_letter =>
      "The “{first}” loses its stem and leans on the “{second}”, with no vowel between."
    :r_below => "The slanting stroke at the foot of “{first}” is an “r”, which is read after it."
    :r_above => "The hook above the bar is an “r”. It's drawn last, but read before the “{second}”."
    :new_shape => "The “{first}” and the “{second}” fuse into one shape, with no vowel between."
  }
}

fn other_cluster_tip(cluster: Piece) -> Text {
  links = links_of(cluster)
  var tip =
    "It joins {listed(cluster.members().map(member => member.piece()))}, with no vowel between."
  if cluster.has_r_hook() {
    tip.add(" The hook above the bar is an “r”, which is read first.")
  }

  if links.any(link => link.has_r_below) {
    tip.add(" An “r” that follows a letter slants from its foot.")
  }

  if links[..links.size - 1].any(link => not link.has_half_form()) {
    tip.add(" The short tail under a letter takes away its “a”.")
  }

  tip
}

// As in “s”, “t” and “r”.
pub fn listed(pieces: [Piece]) -> Text {
  var quoted = pieces.map(piece => "“{piece.spelling()}”")
  last = quoted.pop() else panic("nothing to list")
  if quoted.is_empty() { last } else { "{quoted.join(", ")} and {last}" }
}

table sign_tip(sign: Sign) -> Str {
  :aa => "It's a plain upright after the consonant."
  :i  => "It's a hooked upright that's drawn before the consonant, but read after it."
  :ii => "It's a hooked upright after the consonant."
  :u  => "It's a curl underneath, with its tail to the left. On “r” it sits at the waist."
  :uu => "It's a curl underneath, with its tail to the right. On “r” it's a loop at the waist."
  :e  => "It's one flag above the consonant."
  :ai => "It's two flags above the consonant."
  :o  => "It's an upright with one flag."
  :au => "It's an upright with two flags."
  :ri => "It's a small hook underneath, which opens to the right."
}

table sound_of(letter: Letter) -> Str {
  :a             => "the a in “about”"
  :aa            => "the a in “father”"
  :i             => "the i in “pin”"
  :ii            => "the ee in “see”"
  :u             => "the u in “put”"
  :uu            => "the oo in “moon”"
  :e             => "the ay in “day”"
  :ai            => "the a in “cat”, held longer"
  :o             => "the o in “go”"
  :au            => "the aw in “saw”"
  :ri            => "the ri in “rip”"
  :k             => "the k in “skip”"
  :g             => "the g in “go”"
  :ch            => "the ch in “church”"
  :j             => "the j in “jam”"
  :t             => "a soft t, made on the teeth"
  :d             => "a soft d, made on the teeth"
  :dot_t         => "a hard t"
  :dot_d         => "a hard d"
  :kh            => "a k and a puff of breath"
  :gh            => "a g and a puff of breath"
  :chh           => "a ch and a puff of breath"
  :jh            => "a j and a puff of breath"
  :th or :dot_th => "a t and a puff of breath"
  :dh or :dot_dh => "a d and a puff of breath"
  :ph            => "a p and a puff of breath"
  :bh            => "a b and a puff of breath"
  :n or :dot_n   => "the n in “name”"
  :p             => "the p in “spin”"
  :b             => "the b in “bin”"
  :m             => "the m in “map”"
  :y             => "the y in “yes”"
  :r             => "a quick, tapped r"
  :l             => "the l in “leaf”"
  :v             => "something between v and w"
  :sh or :dot_sh => "the sh in “ship”"
  :s             => "the s in “sun”"
  :h             => "the h in “home”"
  :dot_r         => "an r that's flapped with the tongue curled back"
  :dot_rh        => "a flapped r and a puff of breath"
  :z             => "the z in “zoo”"
  :f             => "the f in “fan”"
  :q             => "a k that's made far back in the throat"
  :dot_kh        => "the ch in “loch”"
  :dot_g         => "a gargled g"
}
