// The claims take the ways to type each part on trust, so here they're found in another way.
import ./pieces { all_pieces }
import ./spellings { spellings }
import ./words { Word }

fn ways_to_type(part: Part) -> List<Text> {
  right_typings(part).map(typing => typing.text).sorted()
}

test "a taught piece may be typed in every spelling that it accepts" {
  part = Part.piece(each(all_pieces))
  var found = Set<Text>()
  for first in spellings {
    if part.accepts([first.letter]) { _ = found.add(first.text) }
    for second in spellings {
      if part.accepts([first.letter, second.letter]) { _ = found.add(first.text + second.text) }
    }
  }

  expect ways_to_type(part).size == found.size and ways_to_type(part).all(way => found.has(way))
}

test "a cluster that isn't taught may be typed in every spelling that it accepts" {
  (cluster, ways) = each(
    ("क्ष्ण", "k.sh.n k.shn ksh.n kshn"),
    ("ष्ट्र", ".sh.tr"),
    ("ण्ड", ".n.d"),
    ("न्द्र", "ndr"),
    ("फ्व", "fv fw phv phw"),
    ("फ़्त", "ft"),
    ("र्ज्ञ", "rgy"),
  )
  expect ways_to_type(:piece(Word.of(cluster).syllables[0].base)).join(" ") == ways
}

test "only the unspoken vowel may be left off" {
  expect ways_to_type(:built_in_a) == ["a"] and ways_to_type(:unspoken_a) == ["", "a"]
}
