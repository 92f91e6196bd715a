import ./rules/standings { Level, familiar_level, top_level }

// A piece's standing, as a row of pips. Those that it has lost since it stood at `was` are
// outlined.
pub view Meter(level: Level, was: Level = 0) {
  <span
    class="meter"
    class.familiar={level >= familiar_level}
    role="img"
    aria-label="Standing {level} of {top_level}"
  >
    for pip in 1..=top_level {
      <i class.full={pip <= level} class.lost={level < pip <= was}></i>
    }
  </span>
}
