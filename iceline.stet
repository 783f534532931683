// Ice and wind on a row of power line spans, an hour at a time.

import ./clearance
import ./physics/balance { Row, Shape }
import ./physics/ice { Weather }
import ./physics/pylon { Pylon }
import ./physics/wire { Wire }
import ./report { Report, judge, pylon_loads, span_loads }
import ./span_state { SpanState }
import ./survey { GroundPoint, Problem, Settings, Survey, check_hour }
import ./violations { Reading, Violation, Watch }

// A line partway through its weather.
pub unique type Line {
  wire: Wire,
  pylons: List<Pylon>,
  ground: List<GroundPoint>,
  settings: Settings,
  spans: List<SpanState>,
  watch: Watch,
  is_broken: Bool = false,
}
  claim @spans.size >= 1 and @pylons.size == @spans.size + 1

// Returns settings that suit most lines.
export fn default_settings() -> Settings { Settings {} }

// Strings a line as the survey describes it. The line keeps its own copy of the survey.
export fn Line.new(survey: Survey, settings: Settings = Settings {}) -> Line fails Problem {
  survey.check()
  settings.check()

  pylons = survey.pylons
  var spans = List<SpanState>()
  for index, span in survey.spans {
    strung = SpanState.strung(survey.wire, span, pylons[index], pylons[index + 1])
    spans.push(strung else fail Problem { fault: :cannot_be_strung, index })
  }

  Line {
    wire: survey.wire,
    pylons,
    ground: survey.ground,
    settings,
    spans,
    watch: Watch(survey.ground.size),
  }
}

// Passes one hour, and balances the line as it is at the end of it. `weather` has one item for the
// whole line, or one for each span. The spans listed in `shed` lose all their ice, whatever the
// weather. A call that fails changes nothing, and doesn't use up a tick.
export fn Line.step(edit self, weather: [Weather], shed: [Int] = []) -> Report fails Problem {
  check_hour(weather, shed, @spans.size)

  tick = @watch.next_tick
  for i in 0..@spans.size {
    @spans[i].pass_hour(@wire, weather_at(weather, i), @settings.shed_fraction)
  }

  for i in shed { @spans[i].shed() }

  shape = @balance(weather) else {
    violations = @watch.observe(List.filled(@ground.size, Reading.unknown))
    conditions = @spans.map(span => span.condition())
    return Report { tick, verdict: :unbalanced, conditions, violations }
  }

  for i, hanging in shape.spans { @spans[i].settle(@wire, hanging) }

  spans = span_loads(shape)
  if not spans.all(span => span.peak_tension < @wire.breaking_strength) { @is_broken = true }

  pylons = pylon_loads(@pylons, shape)
  radii = @spans.map(span => span.ice.diameter(@wire) / 2.0)
  clearances = clearance.measure(@ground, shape, pylons.map(pylon => pylon.clamp), radii)
  readings = clearance.readings(@ground, clearances)
  Report {
    tick,
    verdict: judge(@is_broken, readings, pylons),
    conditions: @spans.map(span => span.condition()),
    spans,
    pylons,
    clearances,
    violations: @watch.observe(readings),
  }
}

// Ends the run, and returns the violations that were still under way at its last tick.
export fn Line.finish(take self) -> List<Violation> { @watch.unfinished() }

fn Line.balance(self, weather: [Weather]) -> Shape? {
  spans = List.filled_by(@spans.size, i => @spans[i].loaded(@wire, weather_at(weather, i)))
  row = Row { wire: @wire, pylons: @pylons, spans }
  row.balance(@spans.map(span => span.pull), @settings.max_iterations)
}

fn weather_at(weather: [Weather], span: Int) -> Weather {
  if weather.size == 1 { weather[0] } else { weather[span] }
}
