// Takes a line through one hour. The functions are in the order that an hour reaches them.

part of iceline

// Passes one hour, and balances the line as it is at the end of it. `weather` has one item for the
// whole line, or one for each span. The spans listed in `shed` lose all their ice, whatever the
// weather. If any ice is lost, the line is first balanced with it on, and that balance counts as
// much as the last. A call that fails changes nothing, and doesn't use up a tick.
export fn Line.step(edit self, weather: [Weather], shed: [Int] = []) -> Report fails Problem {
  spec now = old @watch.next_tick

  // Input. A sensible hour is accepted and takes one tick, and any other changes nothing.
  claim succeeds == (is_sensible_hour(weather, shed, @spans.size) and (old self).can_ice(weather))
  claim if fails { identical(self, old self) }
  claim if succeeds { result.tick == now and @watch.next_tick == now + 1 }

  // Ice. It follows the weather, and its heaviest loads the wire even if it's gone by the end.
  claim if succeeds { @has_weathered(old self, weather, shed) }
  claim if succeeds { (old self).obeys_frost_and_thaw(weather, shed, result) }
  claim if succeeds and result.verdict is not :unbalanced {
    any Line.balance(_, sleeves, by_span) returned some(_) {
      (old self).has_heaviest_ice(sleeves, by_span, weather)
    }
  }

  // Wires. Every balance has them as they've been cut, and stretches them as far as it demands.
  // Only a balance breaks one. The report's conditions are those that the hour leaves.
  claim before Line.balance(line, _, _) { line.has_lengths_of(old self, 0) }
  claim every Line.balance(_, _, _) returned found {
    if found is some(shape) { @has_yielded_to(shape) }
  }

  claim every i, span in @spans {
    span.is_broken
      == ((old @spans)[i].is_broken
        or any Line.balance(_, _, _) returned some(shape) { @breaks_in(shape, i) })
  }

  claim if succeeds { @shows_conditions(result) }

  // Loads. Each clearance is its own point's, under the ice at the end and under any lost ice. A
  // pylon is marked just if a load is above its rating. An unbalanced step has no loads.
  claim if succeeds and result.verdict is not :unbalanced {
    last Line.balance(_, sleeves, by_span) returned some(shape)
      and @has_ice_at_end(sleeves, by_span, weather)
      and @shows_clearances(shape, sleeves, result.pylons, result.clearances)
  }

  claim if succeeds and result.verdict is not :unbalanced {
    lost = result.under_lost_ice
    if (old self).keeps_all_ice(weather, result) {
      is_blank(lost)
    } else {
      any Line.balance(_, sleeves, by_span) returned some(shape) {
        (old self).has_heaviest_ice(sleeves, by_span, weather)
          and @shows_clearances(shape, sleeves, lost.pylons, lost.clearances)
      }
    }
  }

  claim if succeeds {
    marks_overloads(result.pylons, @pylons)
      and marks_overloads(result.under_lost_ice.pylons, @pylons)
  }

  claim if succeeds and result.verdict is :unbalanced { shows_no_loads(result) }

  // Verdict. It's unbalanced just if a balance fails, and otherwise follows from the report. And
  // whatever was reported, no step is safe if something was wrong in any of its balances.
  claim if succeeds {
    (result.verdict is :unbalanced) == (Line.balance returned none)
  }

  claim if succeeds and result.verdict is not :unbalanced { @gives_first_verdict(result) }
  claim if succeeds and result.verdict is :safe { is_below_breaking(result, @wire) }
  claim if succeeds and result.verdict is :safe {
    every Line.balance(_, sleeves, _) returned found {
      found is some(shape)
        and clears_ground(shape, sleeves, @wire, @pylons, @ground)
        and weighs_on_insulators(shape, @pylons)
        and spares_pylons(shape, @pylons)
    }
  }

  // Violations. The watch has seen just what the reports have shown. Each run of low clearances is
  // reported as it ends, with the least of them.
  claim if succeeds { @has_watched((old self).watch, result) }
  claim if succeeds { @has_read((old self).watch, result) }
  claim if succeeds { @watch.ends_just(result.violations, now - 1) }
  claim if succeeds { (old self).watch.gives_least(result.violations) }

  hour = @next_hour(weather, shed)
  @set_ice(hour.ice_at_end)

  var under_lost_ice: Loads? = none
  if hour.loses_ice() {
    under_lost_ice = @bear(hour.heaviest_ice, hour.weather) else return @report_unbalanced()
  }

  at_end = @bear(hour.ice_at_end, hour.weather) else return @report_unbalanced()
  @report_balanced(at_end, under_lost_ice)
}

// Each span's weather and ice in one hour of a step or a study.
type Hour { weather: List<Weather>, heaviest_ice: List<Sleeve>, ice_at_end: List<Sleeve> }
  claim @heaviest_ice.size == @weather.size and @ice_at_end.size == @weather.size

// Whether any ice melts or is shed. If none is, the hour ends with its heaviest ice.
fn Hour.loses_ice(self) -> Bool {
  any i, sleeve in @ice_at_end { sleeve.thickness < @heaviest_ice[i].thickness }
}

// Checks the caller's weather and list to shed, and works out what they would do to the ice.
fn Line.next_hour(self, weather: [Weather], shed: [Int]) -> Hour fails Problem {
  claim succeeds == (is_sensible_hour(weather, shed, @spans.size) and @can_ice(weather))
  claim if succeeds {
    @has_heaviest_ice(result.heaviest_ice, result.weather, weather)
  }

  claim if succeeds {
    every i, sleeve in result.ice_at_end {
      if shed.has(i) {
        identical(sleeve, ice.bare)
      } else {
        identical(@ice_after(weather, i), sleeve)
      }
    }
  }

  // Ice is lost just if a span ends with less than its heaviest. Otherwise one balance serves for
  // both.
  claim if succeeds {
    result.loses_ice() != every i, span in @spans {
      @ice_after(weather, i) is some(next)
        and result.ice_at_end[i].thickness >= max(span.ice.thickness, next.thickness)
    }
  }

  claim if succeeds and not result.loses_ice() {
    @has_heaviest_ice(result.ice_at_end, result.weather, weather)
  }

  check_hour(weather, shed, @spans.size)
  var sleeves = @weathered_ice(weather)

  // Ice that grows in the hour counts, even on a span that then sheds.
  heaviest_ice = List.filled_by(@spans.size, i => thicker(@spans[i].ice, sleeves[i]))
  for i in shed { sleeves[i] = ice.bare }

  by_span = if weather.size == 1 { List.filled(@spans.size, weather[0]) } else { copy weather }
  Hour { weather: by_span, heaviest_ice, ice_at_end: sleeves }
}

// Returns the ice that this weather would leave on each span. Weather within the limits can't make
// it overflow, but that's only tested, and the proof that ice is finite rests on the check here.
fn Line.weathered_ice(self, weather: [Weather]) -> List<Sleeve> fails Problem {
  proved require is_sensible_hour(weather, [], @spans.size)

  claim succeeds == @can_ice(weather)
  claim if succeeds {
    result.size == @spans.size
      and every i, sleeve in result { identical(@ice_after(weather, i), sleeve) }
  }

  var sleeves = List<Sleeve>()
  for i, span in @spans {
    index = if weather.size == 1 { 0 } else { i }
    sleeve = span.ice.after(weather[index], @wire, @settings.shed_fraction)
    sleeves.push(sleeve else fail Problem { fault: :bad_weather, index })
  }

  sleeves
}

fn thicker(a: Sleeve, b: Sleeve) -> Sleeve {
  if b.thickness > a.thickness { b } else { a }
}

fn Line.set_ice(edit self, sleeves: [Sleeve]) {
  require sleeves.size == @spans.size

  claim every i, span in @spans { identical(span.ice, sleeves[i]) }

  for i, sleeve in sleeves { @spans[i].ice = sleeve }
}

// Balances the line under this ice, keeps any stretch or break that it causes, and measures it.
fn Line.bear(edit self, sleeves: [Sleeve], weather: [Weather]) -> Loads? {
  require sleeves.size == @spans.size, weather.size == @spans.size

  claim every Line.balance(_, _, _) returned found {
    if found is some(shape) { @has_yielded_to(shape) }
  }

  claim every i, span in @spans {
    span.is_broken
      == ((old @spans)[i].is_broken
        or any Line.balance(_, _, _) returned some(shape) { @breaks_in(shape, i) })
  }

  claim if result is some(loads) {
    loads.spans.size == @spans.size and every i, span in loads.spans {
      span.peak_tension < @wire.breaking_strength or @spans[i].is_broken
    }
  }

  claim if result is some(loads) { marks_overloads(loads.pylons, @pylons) }

  shape = try @balance(sleeves, weather)
  @settle(shape)
  @measure(shape, sleeves)
}

// Returns the line's shape at rest under this ice, or none if the solver can't find it.
fn Line.balance(self, sleeves: [Sleeve], weather: [Weather]) -> Shape? {
  require sleeves.size == @spans.size, weather.size == @spans.size

  claim if result is some(shape) { shape.spans.size == @spans.size and shape.is_balanced() }

  // README.md gives this limit, so it doesn't come from the solver's own test.
  claim if result is some(shape) {
    every gap in shape.gaps { gap.length() <= 1e-6 }
  }

  // However long the line is, the solver is given every span with its own ice and weather.
  claim before Row.balance(given, _, _) {
    given.spans.size == @spans.size and every i, span in @spans {
      identical(given.spans[i], span.loaded(@wire, sleeves[i], weather[i]))
    }
  }

  spans = List.filled_by(@spans.size, i => @spans[i].loaded(@wire, sleeves[i], weather[i]))
  row = Row { wire: @wire, pylons: @pylons, spans }
  row.balance(@spans.map(span => span.pull), @settings.max_iterations)
}

// Keeps any stretch or break that this shape causes, and starts the next search from it.
fn Line.settle(edit self, shape: Shape) {
  require shape.spans.size == @spans.size

  claim @has_yielded_to(shape)
  claim every i, span in @spans {
    span.is_broken == ((old @spans)[i].is_broken or @breaks_in(shape, i))
  }

  for i, hanging in shape.spans { @spans[i].settle(@wire, hanging) }
}

fn Line.measure(self, shape: Shape, sleeves: [Sleeve]) -> Loads {
  require shape.spans.size == @spans.size, sleeves.size == @spans.size

  claim result.spans.size == @spans.size and every i, span in result.spans {
    identical(span.peak_tension, shape.spans[i].curve.peak_tension())
  }

  claim @shows_clearances(shape, sleeves, result.pylons, result.clearances)
  claim if (every i, point in @ground { result.clearances[i] >= point.required_clearance }) {
    clears_ground(shape, sleeves, @wire, @pylons, @ground)
  }

  claim if not result.lifts_insulator() { weighs_on_insulators(shape, @pylons) }
  claim marks_overloads(result.pylons, @pylons)
  claim if not result.overloads_pylon() { spares_pylons(shape, @pylons) }

  pylons = pylon_loads(@pylons, shape)
  radii = sleeves.map(sleeve => sleeve.diameter(@wire) / 2.0)
  clearances = clearance.measure(@ground, shape, pylons.map(pylon => pylon.clamp), radii)
  Loads { spans: span_loads(shape), pylons, clearances }
}

fn Line.report_unbalanced(edit self) -> Report {
  tick = @watch.next_tick
  violations = @watch.observe(List.filled(@ground.size, Reading.unknown))
  Report { tick, verdict: :unbalanced, conditions: @conditions(), violations }
}

fn Line.report_balanced(edit self, take at_end: Loads, take under_lost_ice: Loads?) -> Report {
  require at_end.clearances.size == @ground.size
  require if under_lost_ice is some(loads) { loads.clearances.size == @ground.size }

  claim @shows_conditions(result)

  readings = clearance.readings(@ground, at_end.clearances, under_lost_ice?.clearances)
  verdict = @judge(readings, at_end, under_lost_ice)
  tick = @watch.next_tick
  violations = @watch.observe(readings)
  Loads { spans, pylons, clearances } = take at_end
  Report {
    tick,
    verdict,
    conditions: @conditions(),
    spans,
    pylons,
    clearances,
    violations,
    // The caller is given empty lists in place of none.
    under_lost_ice: under_lost_ice else Loads {},
  }
}

// Judges the balances of a step, or one of a trial's. A step has marked any span that broke, but a
// trial marks none, so its tensions count too.
fn Line.judge(self, readings: [Reading], loads: Loads, under_lost_ice: Loads? = none) -> Verdict {
  claim result is not :unbalanced
  claim if result is :safe {
    (every reading in readings { reading is :clear })
      and not loads.overloads_pylon()
      and not loads.lifts_insulator()
      and if under_lost_ice is some(earlier) {
        not earlier.overloads_pylon() and not earlier.lifts_insulator()
      }
  }

  if @spans.any(span => span.is_broken) { return :broken }
  if loads.spans.any(span => @wire.breaks_at(span.peak_tension)) { return :broken }
  if is_true_of_either(loads, under_lost_ice, it => it.overloads_pylon()) { return :overloaded }
  if readings.any(reading => reading is not :clear) { return :too_low }
  if is_true_of_either(loads, under_lost_ice, it => it.lifts_insulator()) { return :lifted }
  :safe
}

fn is_true_of_either(loads: Loads, under_lost_ice: Loads?, is_true: fn(Loads) -> Bool) -> Bool {
  is_true(loads) or (under_lost_ice is some(earlier) and is_true(earlier))
}

fn Line.conditions(self) -> List<Condition> { @spans.map(span => span.condition()) }
