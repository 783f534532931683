// Ice and wind on a row of power line spans, an hour at a time.
//
// This file strings, cuts and finishes a line. `Line.step` is in step.stet, and `Line.study` is in
// shedding.stet.

// A panic would end the C++ program.
must only panic explicitly

part step, shedding, claim_terms

import ./clearance
import ./physics/balance { Row, Shape, tolerance }
import ./physics/catenary { Vector }
import ./physics/ice { Sleeve, Weather }
import ./physics/pylon { Pylon }
import ./physics/wire { Wire }
import ./report { Loads, PylonLoad, Report, Verdict, pylon_load, pylon_loads, span_loads }
import ./sensible { is_sensible_cut, is_sensible_hour, is_sensible_settings, is_sensible_survey }
import ./span_state { SpanState }
import ./study { Outcome, Study, unbalanced_by }
import ./survey {
  Condition, GroundPoint, Problem, Settings, Survey, check_hour, check_span_exists, is_possible_cut,
}
import ./trial { SpanRange, Trial, no_shedding, sections_of, trials_in }
import ./violations { Reading, Violation, Watch }

// A line partway through its weather.
pub unique type Line {
  wire: Wire,
  pylons: List<Pylon>,
  ground: List<GroundPoint>,
  settings: Settings,
  spans: List<SpanState>,
  watch: Watch,
}
  claim @spans.size >= 1 and @pylons.size == @spans.size + 1
  claim @watch.point_count() == @ground.size
  claim is_sensible_settings(@settings)
  claim every method {
    identical(@ground, old @ground) and @spans.size == old @spans.size
  }
  claim every method { identical(@wire, old @wire) }
  claim every method {
    identical(@pylons, old @pylons) and identical(@settings, old @settings)
  }
  // Permanent stretch never shrinks.
  claim every method {
    every i in 0..@spans.size { @spans[i].stretch >= (old @spans)[i].stretch }
  }
  // A span that's marked as broken stays so.
  claim every method {
    every i in 0..@spans.size { @spans[i].is_broken or not (old @spans)[i].is_broken }
  }
  // Nothing undoes a cut.
  claim every method except [cut] {
    every i in 0..@spans.size { @spans[i].has_length_of((old @spans)[i]) }
  }

// Returns settings that suit most lines.
export fn default_settings() -> Settings { Settings {} }

// Strings a line as the survey describes it. The line keeps its own copy of the survey.
export fn Line.new(survey: Survey, settings: Settings = Settings {}) -> Line fails Problem {
  claim succeeds
    == (is_sensible_survey(survey) and is_sensible_settings(settings) and can_be_strung(survey))

  claim if succeeds {
    identical(result.ground[..], survey.ground) and result.watch.next_tick == 0
  }

  claim if succeeds {
    identical(result.wire, survey.wire)
      and identical(result.pylons[..], survey.pylons)
      and identical(result.settings, settings)
  }

  claim if succeeds {
    result.spans.size == survey.spans.size and every i, span in survey.spans {
      result.spans[i].stretch >= span.condition.stretch
        and result.spans[i].is_broken == span.condition.is_broken
        and result.spans[i].ice.thickness == span.condition.ice
        and result.spans[i].ice.thickest == thickest_on_record(span.condition)
        and result.spans[i].cut == span.condition.cut
    }
  }

  survey.check()
  settings.check()

  pylons = survey.pylons
  var spans = List<SpanState>()
  for index, span in survey.spans {
    strung = SpanState.strung(survey.wire, span, pylons[index], pylons[index + 1])
    spans.push(strung else fail Problem { fault: :cannot_be_strung, index })
  }

  Line {
    wire: survey.wire,
    pylons,
    ground: survey.ground,
    settings,
    spans,
    watch: Watch(survey.ground.size),
  }
}

// Cuts `length` meters, measured as the wire was strung, out of one span. Its cuts may total 1% of
// the distance along the line between its pylons. This takes no tick, and the next step or study
// balances the shorter wire. A call that fails changes nothing.
export fn Line.cut(edit self, span: Int, length: F64) fails Problem {
  claim if not 0 <= span < @spans.size {
    fails Problem { fault: :no_such_span, index } and index == span
  } else if not is_sensible_cut(length, (old @spans)[span].cut, @pylons[span], @pylons[span + 1]) {
    fails Problem { fault: :bad_span, index } and index == span
  } else {
    succeeds and @spans[span].is_cut_from((old @spans)[span], length)
  }

  claim if fails { identical(self, old self) }

  // No cut puts wire back, or leaves a total that isn't a number.
  claim if succeeds {
    (old @spans)[span].cut <= @spans[span].cut and @spans[span].cut.is_finite()
  }

  // The other spans, the ticks and the violations are left alone.
  claim every i, other in @spans { i == span or identical(other, (old @spans)[i]) }
  claim identical(@watch, old @watch)

  check_span_exists(span, @spans.size)
  if not is_possible_cut(length, @spans[span].cut, @pylons[span], @pylons[span + 1]) {
    fail Problem { fault: :bad_span, index: span }
  }

  @spans[span].cut += length
}

// Ends the run, and returns the violations that were still under way at its last tick.
export fn Line.finish(take self) -> List<Violation> {
  claim @watch.ends_just(result, @watch.next_tick - 1)
  claim @watch.gives_least(result)

  @watch.unfinished()
}
