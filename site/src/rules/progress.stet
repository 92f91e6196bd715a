// All that's remembered about a reader between visits.
import json { Json }
import ./marking { Marking }
import ./standings { Standings }

pub data Progress {
  standings: Standings = Standings(),
  names_read: Size = 0,
  names_right: Size = 0,
}

pub Progress is Json

// A marked answer, with the standings on either side of it.
pub data Review { marking: Marking, before: Standings, after: Standings }

pub fn Progress.record(edit self, marking: Marking) -> Review {
  before = copy @standings
  @standings.record(marking)
  @names_read += 1
  if marking.outcome() == :right { @names_right += 1 }
  Review { marking, before, after: @standings }
}
