// The terms that a line's claims are written in, grouped by rule. None of this is built.
//
// Many of them look like copies of the code, on purpose. Don't merge them with it, or one slip
// would change both.

part of iceline

// --- Input ---

spec fn can_be_strung(survey: Survey) -> Bool {
  require is_sensible_survey(survey)

  every i, span in survey.spans {
    SpanState.strung(survey.wire, span, survey.pylons[i], survey.pylons[i + 1]) is not none
  }
}

spec fn thickest_on_record(condition: Condition) -> F64 {
  if condition.ice == 0.0 { return 0.0 }
  if condition.thickest_ice < condition.ice { condition.ice } else { condition.thickest_ice }
}

// Whether this weather leaves every span with a thickness of ice that a number can hold.
spec fn Line.can_ice(self, weather: [Weather]) -> Bool {
  require is_sensible_hour(weather, [], @spans.size)

  every i in 0..@spans.size { @ice_after(weather, i) is not none }
}

// --- Ice ---

spec fn weather_at(weather: [Weather], span: Int) -> Weather {
  require weather.size == 1 or 0 <= span < weather.size

  if weather.size == 1 { weather[0] } else { weather[span] }
}

spec fn Line.ice_after(self, weather: [Weather], span: Int) -> Sleeve? {
  require is_sensible_hour(weather, [], @spans.size), 0 <= span < @spans.size

  @spans[span].ice.after(weather_at(weather, span), @wire, @settings.shed_fraction)
}

// Whether each span that was shed starts afresh, and any other's ice has followed its own weather.
spec fn Line.has_weathered(self, before: Line, weather: [Weather], shed: [Int]) -> Bool {
  require is_sensible_hour(weather, [], @spans.size), before.spans.size == @spans.size

  every i, span in @spans {
    if shed.has(i) {
      span.ice.thickness == 0.0 and span.ice.thickest == 0.0
    } else {
      identical(before.ice_after(weather, i), span.ice)
    }
  }
}

// Whether, in this line's next report, no thaw has added ice, and no frost has taken any from a
// span that the caller didn't shed.
spec fn Line.obeys_frost_and_thaw(self, weather: [Weather], shed: [Int], report: Report) -> Bool {
  require is_sensible_hour(weather, [], @spans.size)

  report.conditions.size == @spans.size and every i, span in @spans {
    if weather_at(weather, i).temperature > 0.0 {
      0.0 <= report.conditions[i].ice <= span.ice.thickness
    } else {
      report.conditions[i].ice.is_finite()
        and (shed.has(i) or report.conditions[i].ice >= span.ice.thickness)
    }
  }
}

// Whether each span has its own weather, and the heaviest ice that it has at any time in that hour.
spec fn Line.has_heaviest_ice(
  self,
  sleeves: [Sleeve],
  by_span: [Weather],
  weather: [Weather],
) -> Bool {
  require is_sensible_hour(weather, [], @spans.size)

  sleeves.size == @spans.size and by_span.size == @spans.size and every i, span in @spans {
    identical(by_span[i], weather_at(weather, i))
      and @ice_after(weather, i) is some(next)
      and sleeves[i].thickness == max(span.ice.thickness, next.thickness)
  }
}

spec fn Line.has_ice_at_end(
  self,
  sleeves: [Sleeve],
  by_span: [Weather],
  weather: [Weather],
) -> Bool {
  require is_sensible_hour(weather, [], @spans.size)

  sleeves.size == @spans.size and by_span.size == @spans.size and every i, span in @spans {
    identical(sleeves[i], span.ice) and identical(by_span[i], weather_at(weather, i))
  }
}

// Whether each span ends the hour with all the ice that it had, and all that grew on it.
spec fn Line.keeps_all_ice(self, weather: [Weather], report: Report) -> Bool {
  require is_sensible_hour(weather, [], @spans.size)

  report.conditions.size == @spans.size and every i, span in @spans {
    @ice_after(weather, i) is some(next)
      and report.conditions[i].ice >= max(span.ice.thickness, next.thickness)
  }
}

// --- Stretch, breaks and cuts ---

spec fn Line.has_yielded_to(self, shape: Shape) -> Bool {
  shape.spans.size == @spans.size and every i, span in shape.spans {
    not @spans[i].stretch < (span.curve.mean_tension() - @wire.elastic_limit) / @wire.hardening
  }
}

spec fn Line.breaks_in(self, shape: Shape, span: Int) -> Bool {
  shape.spans.get(span) is some(hanging)
    and not hanging.curve.peak_tension() < @wire.breaking_strength
}

// Whether these wires have the lengths and cuts of those in `whole`, from its span `start` on.
spec fn Line.has_lengths_of(self, whole: Line, start: Int) -> Bool {
  0 <= start <= whole.spans.size - @spans.size
    and every i, span in @spans { span.has_length_of(whole.spans[start + i]) }
}

// --- What a report shows ---

spec fn Line.shows_conditions(self, report: Report) -> Bool {
  report.conditions.size == @spans.size and every i, span in @spans {
    report.conditions[i].stretch == span.stretch
      and report.conditions[i].is_broken == span.is_broken
      and report.conditions[i].ice == span.ice.thickness
      and report.conditions[i].thickest_ice == span.ice.thickest
      and identical(report.conditions[i].cut, span.cut)
  }
}

spec fn shows_no_loads(report: Report) -> Bool {
  report.spans.is_empty()
    and report.pylons.is_empty()
    and report.clearances.is_empty()
    and is_blank(report.under_lost_ice)
}

spec fn is_blank(loads: Loads) -> Bool {
  loads.spans.is_empty() and loads.pylons.is_empty() and loads.clearances.is_empty()
}

// Whether each clearance is from its point to the span whose reported clamps it's between.
spec fn Line.shows_clearances(
  self,
  shape: Shape,
  sleeves: [Sleeve],
  pylons: [PylonLoad],
  clearances: [F64],
) -> Bool {
  clamps = pylons.map(pylon => pylon.clamp)
  shape.spans.size == @spans.size
    and sleeves.size == @spans.size
    and clamps.size == @pylons.size
    and clearances.size == @ground.size
    and every i, point in @ground {
      any span in 0..@spans.size {
        radius = (@wire.diameter + 2.0 * sleeves[span].thickness) / 2.0
        height = clearance.height_over(point, clamps[span], shape.spans[span], radius)
        clearance.is_under(point, clamps, span) and identical(clearances[i], height)
      }
    }
}

spec fn marks_overloads(loads: [PylonLoad], pylons: [Pylon]) -> Bool {
  loads.size <= pylons.size
    and every i, load in loads { load.is_overloaded == not is_rated_for(pylons[i], load) }
}

spec fn is_rated_for(pylon: Pylon, load: PylonLoad) -> Bool {
  (most, force) = (pylon.ratings, load.force)
  (most.along == 0.0 or -most.along <= force.x <= most.along)
    and (most.across == 0.0 or -most.across <= force.y <= most.across)
    and (most.downward == 0.0 or -most.downward <= force.z)
    and (most.swing == 0.0 or load.swing <= most.swing)
}

// --- The verdict ---

// Whether a balanced report has a clearance for each point, and is safe just if it shows nothing
// wrong. A break comes first, then an overload, then a low wire, and then a lifted insulator.
spec fn Line.gives_first_verdict(self, report: Report) -> Bool {
  report.clearances.size == @ground.size
    and (report.verdict is :broken) == shows_break(report)
    and (report.verdict is :overloaded) == (not shows_break(report) and shows_overload(report))
    and (report.verdict is :too_low)
      == (not shows_break(report) and not shows_overload(report) and not @is_all_clear(report))
    and (report.verdict is :safe)
      == (@is_all_clear(report)
        and not shows_break(report)
        and not shows_overload(report)
        and not report.pylons.any(pylon => pylon.is_lifted)
        and not report.under_lost_ice.pylons.any(pylon => pylon.is_lifted))
}

spec fn is_below_breaking(report: Report, wire: Wire) -> Bool {
  (every span in report.spans { span.peak_tension < wire.breaking_strength })
    and every span in report.under_lost_ice.spans { span.peak_tension < wire.breaking_strength }
}

spec fn shows_break(report: Report) -> Bool {
  any condition in report.conditions { condition.is_broken }
}

spec fn shows_overload(report: Report) -> Bool {
  (any pylon in report.pylons { pylon.is_overloaded })
    or any pylon in report.under_lost_ice.pylons { pylon.is_overloaded }
}

spec fn Line.is_all_clear(self, report: Report) -> Bool {
  every i, point in @ground { is_clear(report, i, point.required_clearance) }
}

// Whether the report gives this point enough clearance, both at the end and under any lost ice.
spec fn is_clear(report: Report, point: Int, required: F64) -> Bool {
  report.clearances.get(point) is some(at_end)
    and at_end >= required
    and if report.under_lost_ice.clearances.get(point) is some(earlier) { earlier >= required }
}

// Whether the wire and this ice leave every point its required clearance, whatever was reported.
spec fn clears_ground(
  shape: Shape,
  sleeves: [Sleeve],
  wire: Wire,
  pylons: [Pylon],
  ground: [GroundPoint],
) -> Bool {
  opaque
  if sleeves.size != shape.spans.size or pylons.size != shape.insulators.size { return false }

  clamps = range_list(0, pylons.size).map(i => pylons[i].hinge() + shape.insulators[i].reach())
  every point in ground {
    any span in 0..sleeves.size {
      radius = (wire.diameter + 2.0 * sleeves[span].thickness) / 2.0
      height = clearance.height_over(point, clamps[span], shape.spans[span], radius)
      clearance.is_under(point, clamps, span) and height >= point.required_clearance
    }
  }
}

// Whether the wires bear down on every hinged insulator with more than a newton.
spec fn weighs_on_insulators(shape: Shape, pylons: [Pylon]) -> Bool {
  opaque
  shape.insulators.size == pylons.size and every i, pylon in pylons {
    if pylon.insulator_length > 0.0 { shape.insulators[i].wire_force.z < -1.0 }
  }
}

// Whether every pylon is rated for what this shape puts on it, whatever was reported.
spec fn spares_pylons(shape: Shape, pylons: [Pylon]) -> Bool {
  opaque
  shape.insulators.size == pylons.size
    and every i, pylon in pylons { is_rated_for(pylon, pylon_load(pylon, shape.insulators[i])) }
}

// --- Violations ---

// Whether the watch has kept its past, and added the tick of this report.
spec fn Line.has_watched(self, before: Watch, report: Report) -> Bool {
  every i, point in @ground {
    is_low = if report.verdict is :unbalanced {
      before.is_low(i, report.tick - 1)
    } else {
      not is_clear(report, i, point.required_clearance)
    }

    @watch.is_low(i, report.tick) == is_low
      and every tick in 0..report.tick { @watch.is_low(i, tick) == before.is_low(i, tick) }
  }
}

// Whether the watch has kept its readings, and added those of this report.
spec fn Line.has_read(self, before: Watch, report: Report) -> Bool {
  every i, point in @ground {
    reading: Reading = match (report.under_lost_ice.clearances.get(i), report.clearances.get(i)) {
      (_, none) => :unknown
      _ if is_clear(report, i, point.required_clearance) => :clear
      (none, some(at_end)) => :too_low(at_end)
      (some(earlier), some(at_end)) => :too_low(min(earlier, at_end))
    }

    identical(@watch.readings(i), before.readings(i) + [reading])
  }
}

// --- A study's trials ---

// Whether each span has its own weather, and the heaviest ice that it has in that hour in `whole`.
spec fn Section.has_heaviest_ice(self, whole: Line, weather: [Weather]) -> Bool {
  require is_sensible_hour(weather, [], whole.spans.size)

  @spans.end <= whole.spans.size and every i, sleeve in @sleeves {
    identical(@weather[i], weather_at(weather, @spans.start + i))
      and whole.ice_after(weather, @spans.start + i) is some(next)
      and sleeve.thickness == max(whole.spans[@spans.start + i].ice.thickness, next.thickness)
  }
}

// Whether each span has its own weather, and the ice that this leaves on it in `whole`.
spec fn Section.has_ice_at_end(self, whole: Line, weather: [Weather]) -> Bool {
  require is_sensible_hour(weather, [], whole.spans.size)

  @spans.end <= whole.spans.size and every i, sleeve in @sleeves {
    identical(@weather[i], weather_at(weather, @spans.start + i))
      and whole.ice_after(weather, @spans.start + i) is some(next)
      and sleeve.thickness == next.thickness
  }
}

spec fn Section.sheds_only_bare(self, trial: Trial) -> Bool {
  every span in @spans.start..@spans.end {
    if trial.sheds(span) { @sleeves[span - @spans.start].thickness == 0.0 }
  }
}
