import random
import ./drills { plainest_syllable }
import ./helpers { TaughtPiece, after_learning, marked }
import ./pieces { Cluster, all_pieces }

test "every piece is taught once" (piece: TaughtPiece) {
  expect teaching_order.count(taught => taught == piece) == 1
  expect teaching_order.size == all_pieces.size
}

test "the pieces that real names need are taught last" {
  expect teaching_order[74..].map(piece => plainest_syllable(piece, :k).text()).join(" ")
    == "ड़ ढ़ ज़ फ़ क़ ख़ ग़ कृ ऋ कँ ज्ञ द्व ट्ट"
}

test "a cluster is taught after both of its letters" {
  cluster = each(Cluster.all)
  earlier = teaching_order[..teaching_order.find(:cluster(cluster)) else 0]
  expect earlier.has(:letter(cluster.first)) and earlier.has(:letter(cluster.second))
}

test "no new piece comes in while three are being learned" {
  var standings = Standings()
  expect pieces_in_play(standings) == [:letter(:k)]
  standings.record(marked("की", "kii"), :drill)
  expect pieces_in_play(standings) == [:letter(:k), :sign(:ii), :letter(:s)]
  standings.record(marked("मन", "bhan"), :drill)
  expect pieces_in_play(standings) == [:letter(:m), :letter(:k), :sign(:ii)]
}

test "a reader who makes no mistakes learns each new piece in three words" {
  set_time_limit(120s)
  var standings = Standings(), rng = random.new(7), last_focus: Piece? = none
  for _ in 0..3 * (87 - 5) {
    drill = next_drill(standings, last_focus, [], edit rng)
    expect not standings.is_familiar(drill.focus)
    standings.record(marked(drill.name.word.text(), drill.name.word.spelling()), :drill)
    last_focus = drill.focus
  }

  expect all_pieces.all(piece => standings.is_familiar(piece))
}

test "the same piece isn't drilled twice running if there's another to choose" (seed: u32) {
  var standings = Standings(), rng = random.new(seed)
  standings.record(marked("कम", "kam"), :drill)
  expect next_drill(standings, :letter(:k), [], edit rng).focus == :sign(:ii)
}

test "once every piece is familiar, the lowest is reviewed" {
  var standings = after_learning(all_pieces), rng = random.new(1)
  for piece in all_pieces.filter(piece => piece != :letter(:gh)) {
    syllable = plainest_syllable(piece, :m)
    standings.record(marked(syllable.text(), syllable.spelling()), :drill)
  }

  expect next_drill(standings, none, [], edit rng).focus == :letter(:gh)
}
