import ./clearance
import ./survey { GroundPoint }

// Takes a point's ticks, each a digit for a clearance that's too low, a dot for one that's fine or
// a question mark. Returns each violation's first tick, last tick and least clearance.
fn violations_in(ticks: Str) -> List<(Int, Int, F64)> {
  var watch = Watch(1), all = List<Violation>()
  for mark in ticks.bytes {
    reading: Reading = match mark {
      '.' => :clear
      '?' => :unknown
      else => :too_low(F64(Int(mark) - Int('0')))
    }

    all += watch.observe([reading])
  }

  (all + watch.unfinished()).map(it => (it.first_tick, it.last_tick, it.least_clearance))
}

test "each unbroken run of low ticks is one violation" {
  expect violations_in("").is_empty()
  expect violations_in("5") == [(0, 0, 5.0)]
  expect violations_in(".536.") == [(1, 3, 3.0)]
  expect violations_in("4.7..21") == [(0, 0, 4.0), (2, 2, 7.0), (5, 6, 1.0)]
}

test "a clearance that isn't a number is a violation, and no later one hides it" {
  var watch = Watch(1)
  point = GroundPoint { position: 0.0, height: 0.0, required_clearance: 8.0 }
  for height in [5.0, F64.nan(), 3.0] {
    expect watch.observe(clearance.readings([point], [height])).is_empty()
  }

  expect watch.unfinished().map(it => (it.first_tick, it.least_clearance.is_nan())) == [(0, true)]
}

test "an hour is read at the lower of its two clearances, whichever comes first" {
  point = GroundPoint { position: 0.0, height: 0.0, required_clearance: 8.0 }
  is_first = each(true, false)
  (lower, higher) = (each(5.0, 8.0, F64.nan()), each(8.0, 9.0))
  (earlier, at_end) = if is_first { (lower, higher) } else { (higher, lower) }
  match clearance.readings([point], [at_end], [earlier])[0] {
    :too_low(least) => expect least == 5.0 or (least.is_nan() and lower.is_nan())
    :clear => expect lower == 8.0
    :unknown => panic("both clearances are known")
  }
}

test "an unknown tick neither starts a violation nor ends one" {
  expect violations_in("..??..").is_empty()
  expect violations_in("?5??4.") == [(1, 4, 4.0)]
  expect violations_in("5?.6?") == [(0, 1, 5.0), (3, 4, 6.0)]
}

test "a violation is given in the tick after its last, and each point has its own" {
  var watch = Watch(2)
  expect watch.observe([:too_low(1.0), :clear]).is_empty()
  expect watch.observe([:too_low(1.0), :too_low(2.0)]).is_empty()
  expect watch.observe([:clear, :too_low(3.0)])
    == [Violation { point: 0, first_tick: 0, last_tick: 1, least_clearance: 1.0 }]
  expect watch.unfinished()
    == [Violation { point: 1, first_tick: 1, last_tick: 2, least_clearance: 2.0 }]
}
