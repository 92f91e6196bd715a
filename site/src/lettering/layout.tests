import ../rules/pieces { all_pieces }
import ../rules/words { Word }

fn drawing_of(text: Str) -> Drawing { draw(Word.of(text).syllables[0]) }

test "a syllable's strokes are those of its pieces, and every piece has some" (syllable: Syllable) {
  strokes = draw(syllable).strokes
  expect strokes.all(stroke => syllable.has(stroke.piece))
  expect syllable.pieces().all(piece => strokes.any(stroke => stroke.piece == piece))
}

test "no two letters or clusters are drawn alike" {
  bases = all_pieces.filter(piece => piece.is_base())
  paths = bases.map(base => draw(Syllable { base }).strokes.map(stroke => stroke.path))
  expect Set.of(paths).size == bases.size
}

test "no two signs are drawn alike" {
  base = each(Piece.letter(:k), Piece.letter(:r))
  paths = Sign.all.map(sign => draw(Syllable { base, sign }).strokes[1].path)
  expect Set.of(paths).size == Sign.all.size
}

test "the sign for i is drawn before the whole cluster, and the sign for ii after it" {
  expect drawing_of("स्ति").strokes.map(stroke => stroke.x) == [34, 110, 0]
  expect drawing_of("स्ति").strokes[2].path.contains("M16 100 V0")
  expect drawing_of("स्ती").strokes.map(stroke => stroke.x) == [0, 76, 0]
  expect drawing_of("स्ती").strokes[2].path.contains("M176 100 V0")
}

test "the hook for r stands on the syllable's last stem" {
  expect drawing_of("र्म").strokes.last()?.path == top_hook(72)
  expect drawing_of("र्मा").strokes.last()?.path == top_hook(106)
}

test "a hook that a sign has pushed aside is given room" {
  expect drawing_of("र्म").width == drawing_of("म").width
  expect drawing_of("र्मे").width == drawing_of("मे").width + 14
}

// A highlight is as wide as its syllable, so this is what keeps a sign's stem inside it.
test "a syllable's width has room for a sign that stands beside it" {
  base = each(all_pieces.filter(piece => piece.is_base() and not piece.is_vowel_letter()))
  for sign in [Sign.aa, :i, :ii, :o, :au] {
    expect draw(Syllable { base, sign }).width >= draw(Syllable { base }).width + 34
  }
}

test "the width of r has room for the signs at its waist" {
  expect ["र", "रु", "रू"].map(text => drawing_of(text).width) == [68, 92, 122]
}

test "the sign for i is drawn before the whole of a cluster that isn't taught" {
  expect drawing_of("क्ति").strokes.map(stroke => stroke.x) == [34, 128, 0]
  expect drawing_of("क्ति").strokes[2].path.contains("M16 100 V0")
}

fn paths_of(text: Str) -> List<Text> { drawing_of(text).strokes.map(stroke => stroke.path) }

test "a cluster that isn't taught is drawn with half letters and the forms of r" {
  expect paths_of("न्द्र") == [paths_of("न्द")[0], paths_of("द्र")[0]]
  expect paths_of("र्स्त") == paths_of("स्त") + [top_hook(76 + 66)]
  expect paths_of("क्ष्म").size == 2 and paths_of("ष्ट्र").size == 2
}

test "a letter with no half form keeps its shape, and is given a visible virama" {
  expect drawing_of("ड्ड").width == 2 * drawing_of("ड").width
  expect paths_of("ड्ड")[0].replace(" M48 108 q14 2 24 16", "") == paths_of("ड")[0]
}

test "no two pairs of consonants are drawn alike" {
  consonants =
    all_pieces.filter(piece => piece.is_consonant()).map(base => Syllable { base }.text())
  pairs = consonants.flat_map(first => consonants.map(second => paths_of("{first}\u{94d}{second}")))
  expect Set.of(pairs).size == 38 * 38
}
