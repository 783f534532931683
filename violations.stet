// Turns each tick's clearances into one violation for each unbroken run of low ones.

// A ground point had too little clearance from `first_tick` to `last_tick`, including both.
pub data Violation {
  // The point's index in the survey.
  point: Int,
  first_tick: Int,
  last_tick: Int,
  // In meters. It may have been under ice that was lost before the end of its hour.
  least_clearance: F64,
}

// What one tick showed of one ground point.
pub type Reading = clear | too_low(F64) | unknown

data Run { first_tick: Int, least_clearance: F64 }

// For each tick so far, whether a point was in violation. Only the proofs keep this.
type History = ProofOnly<List<Bool>>

data PointWatch { run: Run?, history: History, readings: ProofOnly<List<Reading>> }

pub type Watch { points: List<PointWatch>, pub readonly next_tick: Int = 0 }
  claim @next_tick >= 0
  claim every point in @points { is_up_to_date(point, @next_tick) }
  claim every point in @points { knows_least(point, @next_tick) }

spec fn is_up_to_date(point: PointWatch, next_tick: Int) -> Bool {
  point.history.size == next_tick and match point.run {
    some(run) => is_whole_run(point.history, run.first_tick, next_tick - 1)
    none => not is_low_at(point.history, next_tick - 1)
  }
}

spec fn knows_least(point: PointWatch, next_tick: Int) -> Bool {
  point.readings.size == next_tick
    and if point.run is some(run) {
      is_least(run.least_clearance, point.readings, run.first_tick, next_tick - 1)
    }
}

// Whether this is one of the low clearances in these ticks, and none of the others is lower. It's
// NaN just if one of them is.
spec fn is_least(least: F64, readings: [Reading], first: Int, last: Int) -> Bool {
  0 <= first <= last < readings.size
    and (any tick in first..=last {
      readings[tick] is :too_low(it) and (it == least or (it.is_nan() and least.is_nan()))
    })
    and every tick in first..=last {
      if readings[tick] is :too_low(it) { least <= it or least.is_nan() }
    }
}

spec fn is_low_at(history: [Bool], tick: Int) -> Bool { 0 <= tick < history.size and history[tick] }

spec fn is_whole_run(history: [Bool], first: Int, last: Int) -> Bool {
  0 <= first <= last < history.size
    and not is_low_at(history, first - 1)
    and not is_low_at(history, last + 1)
    and every tick in first..=last { history[tick] }
}

pub fn Watch.point_count(self) -> Size { @points.size }

pub spec fn Watch.is_low(self, point: Int, tick: Int) -> Bool {
  0 <= point < @points.size and is_low_at(@points[point].history, tick)
}

pub spec fn Watch.readings(self, point: Int) -> [Reading] {
  if 0 <= point < @points.size { @points[point].readings } else { [] }
}

// Whether each of these violations gives the least clearance of its run.
pub spec fn Watch.gives_least(self, violations: [Violation]) -> Bool {
  every it in violations {
    is_least(it.least_clearance, @readings(it.point), it.first_tick, it.last_tick)
  }
}

// Whether these are exactly the violations whose last tick is `last`, each listed once.
pub spec fn Watch.ends_just(self, violations: [Violation], last: Int) -> Bool {
  (every it in violations {
    0 <= it.point < @points.size
      and it.last_tick == last
      and is_whole_run(@points[it.point].history, it.first_tick, last)
  })
    and (every i in 1..violations.size { violations[i - 1].point < violations[i].point })
    and every point in 0..@points.size {
      if @is_low(point, last) and not @is_low(point, last + 1) {
        any it in violations { it.point == point }
      }
    }
}

pub fn Watch.new(point_count: Size) -> Watch {
  claim result.point_count() == point_count and result.next_tick == 0

  unwatched = PointWatch { run: none, history: proof_only([]), readings: proof_only([]) }
  Watch { points: List.filled(point_count, unwatched) }
}

// Passes one tick, and returns the violations that lasted until the tick before it. An unknown
// reading neither starts a violation nor ends one.
pub fn Watch.observe(edit self, readings: [Reading]) -> List<Violation> {
  require readings.size == @point_count()

  spec now = old @next_tick
  claim @next_tick == now + 1 and @point_count() == readings.size
  claim @ends_just(result, now - 1)
  claim (old self).gives_least(result)
  claim every point, reading in readings {
    identical(@readings(point), (old self).readings(point) + [reading])
  }

  claim every point in 0..readings.size {
    @is_low(point, now) == counts_as_low(readings[point], (old self).is_low(point, now - 1))
  }

  claim every point in 0..readings.size {
    every tick in 0..now { @is_low(point, tick) == (old self).is_low(point, tick) }
  }

  tick = @next_tick
  ended = @unfinished().filter(violation => readings[violation.point] is :clear)
  points = List.filled_by(readings.size, i => @points[i].after(readings[i], tick))
  prove every it in ended {
    is_whole_run(@points[it.point].history, it.first_tick, tick - 1)
  }

  prove every it in ended {
    points[it.point].history == @points[it.point].history + [false]
  }

  prove every it in ended {
    is_whole_run(points[it.point].history, it.first_tick, tick - 1)
  }

  @points = points
  @next_tick += 1
  ended
}

spec fn counts_as_low(reading: Reading, was_low: Bool) -> Bool {
  reading is :too_low(_) or (reading is :unknown and was_low)
}

fn PointWatch.after(self, reading: Reading, tick: Int) -> PointWatch {
  claim if is_up_to_date(self, tick) { is_up_to_date(result, tick + 1) }
  claim if knows_least(self, tick) { knows_least(result, tick + 1) }

  PointWatch {
    run: run_after(@run, reading, tick),
    history: proof_only(@history + [counts_as_low(reading, is_low_at(@history, tick - 1))]),
    readings: proof_only(@readings + [reading]),
  }
}

fn run_after(run: Run?, reading: Reading, tick: Int) -> Run? {
  match reading {
    :clear => none
    :unknown => run
    :too_low(clearance) => {
      so_far = run else Run { first_tick: tick, least_clearance: clearance }
      Run { ..so_far, least_clearance: min(so_far.least_clearance, clearance) }
    }
  }
}

// Returns the violations that are still under way, as ending at the latest tick.
pub fn Watch.unfinished(self) -> List<Violation> {
  claim @ends_just(result, @next_tick - 1)
  claim @gives_least(result)

  var unfinished = List<Violation>()
  for point, watched in @points {
    if watched.run is some(run) { unfinished.push(run.end(point, @next_tick)) }
  }

  unfinished
}

fn Run.end(self, point: Int, next_tick: Int) -> Violation {
  require next_tick >= 0

  Violation {
    point,
    first_tick: @first_tick,
    last_tick: next_tick - 1,
    least_clearance: @least_clearance,
  }
}
