import ./helpers { marked }

test "the misread piece loses standing, and the rest of the word earns credit" {
  var standings = Standings()
  standings.record(marked("भीम", "bhiim"), :drill)
  standings.record(marked("मीरा", "bhiiraa"), :drill)
  expect standings.of(:letter(:m)) == Standing { level: 2, times_right: 1, times_misread: 1 }
  expect standings.of(:sign(:ii)) == Standing { level: 2, times_right: 2 }
  expect standings.of(:letter(:r)) == Standing { level: 4, times_right: 1 }

  // The letter that it was taken for wasn't in the word.
  expect standings.of(:letter(:bh)) == Standing { level: 1, times_right: 1 }
}

test "a piece that comes up twice moves once" {
  var standings = Standings()
  standings.record(marked("काका", "kaakaa"), :drill)
  expect standings.of(:letter(:k)) == Standing { level: 1, times_right: 1 }
  standings.record(marked("मामा", each("bhaamaa", "maabhaa", "bhaabhaa")), :drill)
  expect standings.of(:letter(:m)) == Standing { level: 1, times_misread: 1 }
}

test "a missed cluster doesn't count against its letters" {
  var standings = Standings()
  standings.record(marked("नर्म", "nam"), :drill)
  expect standings.of(:cluster(:rm)).times_misread == 1
  expect not standings.has_met(:letter(:r)) and not standings.has_met(:letter(:m))
}

test "a cluster that isn't taught has no standing, and moves nothing within it" {
  var standings = Standings()
  standings.record(marked("न्द्र", each("ndr", "nadar")), :drill)
  expect standings == Standings()
}
