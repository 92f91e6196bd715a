import ./pieces { Cluster }

test "no spelling is right for two clusters" {
  for first in Letter.all {
    for second in Letter.all {
      accepting =
        Cluster.all.filter(cluster => Part.piece(:cluster(cluster)).accepts([first, second]))
      expect accepting.size <= 1
    }
  }
}

test "only k.sh and .sh.n may be typed without their dots" {
  cluster = each(Cluster.all)
  spellings = Letter.all.flat_map(first => Letter.all.map(second => [first, second]))
  accepted = spellings.count(typed => Part.piece(:cluster(cluster)).accepts(typed))
  expect accepted == match cluster {
    :ksh => 2
    :shn => 4
    else => 1
  }
}
