// Turns each tick's clearances into one violation for each unbroken run of low ones.

// A ground point had too little clearance from `first_tick` to `last_tick`, including both.
pub data Violation {
  // The point's index in the survey.
  point: Int,
  first_tick: Int,
  last_tick: Int,
  // In meters.
  least_clearance: F64,
}

// What one tick showed of one ground point.
pub type Reading = clear | too_low(F64) | unknown

data Run { first_tick: Int, least_clearance: F64 }

pub type Watch {
  // For each ground point, the violation that's under way.
  runs: List<Run?>,
  pub readonly next_tick: Size = 0,
}

pub fn Watch.new(point_count: Size) -> Watch { Watch { runs: List.filled(point_count, none) } }

// Passes one tick, and returns the violations that lasted until the tick before it. An unknown
// reading neither starts a violation nor ends one.
pub fn Watch.observe(edit self, readings: [Reading]) -> List<Violation> {
  require readings.size == @runs.size

  var ended = List<Violation>()
  for point, reading in readings {
    if reading is :clear and @runs[point] is some(run) { ended.push(run.end(point, @next_tick)) }
    @runs[point] = run_after(@runs[point], reading, @next_tick)
  }

  @next_tick += 1
  ended
}

fn run_after(run: Run?, reading: Reading, tick: Int) -> Run? {
  match reading {
    :clear => none
    :unknown => run
    :too_low(clearance) => {
      so_far = run else Run { first_tick: tick, least_clearance: clearance }
      Run { ..so_far, least_clearance: min(so_far.least_clearance, clearance) }
    }
  }
}

// Returns the violations that are still under way, as ending at the latest tick.
pub fn Watch.unfinished(self) -> List<Violation> {
  var unfinished = List<Violation>()
  for point, run in @runs {
    if run is some(open) { unfinished.push(open.end(point, @next_tick)) }
  }

  unfinished
}

fn Run.end(self, point: Int, next_tick: Size) -> Violation {
  Violation {
    point,
    first_tick: @first_tick,
    last_tick: next_tick - 1,
    least_clearance: @least_clearance,
  }
}
