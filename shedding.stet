// Runs the trials of a shedding study.
//
// A trial has three balances, all in the next hour's weather:
//
// 1. Every span has its heaviest ice of the hour. The other two start from the stretch of this one.
// 2. The trial's spans are bare, and the others have the ice that the hour ends with.
// 3. The trial's spans are bare, and the others still have their heaviest ice.
//
// The first two are a step's, but taking each trial as a step would be far too slow. So a rehearsal
// balances the whole line under both kinds of ice, with nothing shed. An anchor hides each section
// from the next, so a trial then only rebalances its own.

part of iceline

// Tries many patterns of shedding, and returns the worst that they do. Each is tried as the next
// step with this weather, and also while every other span still has its heaviest ice of that hour.
// Other patterns could be worse. `weather` is as for a step. The line is unchanged.
export fn Line.study(self, weather: [Weather]) -> Study fails Problem {
  claim succeeds == (is_sensible_hour(weather, [], @spans.size) and @can_ice(weather))

  // A study is unbalanced just if one of its balances fails, and then it gives no values.
  claim if succeeds {
    (result.verdict is :unbalanced) == (Line.balance returned none)
  }

  claim if succeeds {
    if result.verdict is :unbalanced {
      result.clearances.is_empty() and result.peak_tensions.is_empty() and result.pylons.is_empty()
    } else {
      result.has_sizes(@spans.size, @ground.size)
    }
  }

  // Nothing that a trial shows is worse than the study says, in its verdict or in any value.
  claim if succeeds and result.verdict is not :unbalanced {
    every Line.outcome(_, _, _, _, _) returned outcome { result.covers(outcome) }
  }

  // Every section's trials are run from the ice that the hour ends with.
  claim if succeeds and result.verdict is not :unbalanced {
    every spans in sections_of(@pylons) {
      any Section.run_trials(section, _) returned none {
        section.spans == spans and section.has_ice_at_end(self, weather)
      }
    }
  }

  // A thaw can't hide a shedding, because they're also run from each span's heaviest ice.
  claim if succeeds and result.verdict is not :unbalanced {
    every spans in sections_of(@pylons) {
      any Section.run_trials(section, _) returned none {
        section.spans == spans and section.has_heaviest_ice(self, weather)
      }
    }
  }

  // Every balance has each wire as it has been cut, and a section has its own spans' wires.
  claim before Line.balance(line, _, _) {
    any start in 0..@spans.size { line.has_lengths_of(self, start) }
  }

  claim before Section.run_trials(section, _) {
    section.line.has_lengths_of(self, section.spans.start)
  }

  hour = @next_hour(weather, [])
  rehearsal = @rehearse(hour) else return unbalanced_by(no_shedding)

  // Sections are copied from the rehearsal's line, whose wires are this one's.
  prove every line: Line {
    every start in 0..@spans.size {
      if line.has_lengths_of(rehearsal.line, start) { line.has_lengths_of(self, start) }
    }
  }

  unshed = rehearsal.study_without_shedding()
  var study = copy unshed
  if rehearsal.run_sections(rehearsal.at_end, edit study) is some(trial) {
    return unbalanced_by(trial)
  }

  // If the weather takes no ice, each trial's third balance is the same as its second.
  if hour.loses_ice() and rehearsal.run_sections(rehearsal.heaviest, edit study) is some(trial) {
    return unbalanced_by(trial)
  }

  study.settle_ties(unshed, @tension_margins())
  study
}

// The next hour, with no span told to shed.
unique type Rehearsal {
  // A copy of the line that has borne the hour's heaviest ice.
  line: Line,
  weather: List<Weather>,
  heaviest: Stage,
  at_end: Stage,
}
  claim @weather.size == @line.spans.size and @at_end.sleeves.size == @line.spans.size
  claim @heaviest.sleeves.size == @line.spans.size

// The whole line's ice and balance, at a time in the hour when each trial sheds its spans.
type Stage { sleeves: List<Sleeve>, shape: Shape }
  claim @shape.spans.size == @sleeves.size

// Takes a copy of the line through the hour, or returns none if a balance fails.
fn Line.rehearse(self, hour: Hour) -> Rehearsal? {
  require hour.weather.size == @spans.size

  claim (result is none) == (Line.balance returned none)
  claim if result is some(rehearsal) {
    rehearsal.line.spans.size == @spans.size
      and rehearsal.line.ground.size == @ground.size
      and identical(rehearsal.line.pylons, @pylons)
      and rehearsal.line.has_lengths_of(self, 0)
  }

  claim if result is some(rehearsal) {
    identical(rehearsal.weather, hour.weather)
      and identical(rehearsal.heaviest.sleeves, hour.heaviest_ice)
      and identical(rehearsal.at_end.sleeves, hour.ice_at_end)
  }

  var line = @excerpt(SpanRange { start: 0, end: @spans.size }, @all_points())
  heaviest = try line.stage(hour.heaviest_ice, hour.weather)
  line.settle(heaviest.shape)
  at_end = try line.stage(hour.ice_at_end, hour.weather)
  Rehearsal { line, weather: hour.weather, heaviest, at_end }
}

fn Line.stage(self, sleeves: [Sleeve], weather: [Weather]) -> Stage? {
  require sleeves.size == @spans.size, weather.size == @spans.size

  Stage { sleeves, shape: try @balance(sleeves, weather) }
}

fn Line.all_points(self) -> List<Int> { List.filled_by(@ground.size, i => i) }

// Returns a study of just the trial that sheds nothing, whose balances are the rehearsal's own.
fn Rehearsal.study_without_shedding(self) -> Study {
  claim result.has_sizes(@line.spans.size, @line.ground.size) and result.verdict is not :unbalanced
  claim every Line.outcome(_, _, _, _, _) returned outcome { result.covers(outcome) }

  var study = Study(@line.spans.size, @line.ground.size)
  study.include(@outcome_at(@heaviest))
  study.include(@outcome_at(@at_end))
  study
}

fn Rehearsal.outcome_at(self, stage: Stage) -> Outcome {
  require stage.sleeves.size == @line.spans.size

  @line.outcome(no_shedding, @line.measure(stage.shape, stage.sleeves), 0, @line.all_points())
}

// Includes every section's trials at this stage in the study, or returns the first that's
// unbalanced.
fn Rehearsal.run_sections(self, stage: Stage, edit study: Study) -> Trial? {
  proved require stage.sleeves.size == @line.spans.size
  proved require study.has_sizes(@line.spans.size, @line.ground.size)

  claim (result is not none) == (Line.balance returned none)
  claim study.covers_all_of(old study) and study.has_sizes(@line.spans.size, @line.ground.size)
  claim every Line.outcome(_, _, _, _, _) returned outcome { study.covers(outcome) }
  claim if study.verdict is :unbalanced { (old study).verdict is :unbalanced }

  claim if result is none {
    every spans in sections_of(@line.pylons) {
      any Section.run_trials(section, _) returned none {
        section.spans == spans
          and identical(section.sleeves[..], stage.sleeves[spans.start..spans.end])
          and identical(section.weather[..], @weather[spans.start..spans.end])
      }
    }
  }

  claim before Line.balance(line, _, _) {
    any start in 0..@line.spans.size { line.has_lengths_of(@line, start) }
  }

  for spans in sections_of(@line.pylons) {
    section = @section(spans, stage)

    // Each trial balances this line, so this is the `start` that the last claim asks for.
    prove section.line.has_lengths_of(@line, spans.start)
    if section.run_trials(edit study) is some(trial) { return trial }
  }

  none
}

// One section at one stage of a rehearsal, as a line of its own.
unique type Section {
  line: Line,
  weather: List<Weather>,
  sleeves: List<Sleeve>,
  // Where its spans and ground points are in the whole line.
  spans: SpanRange,
  points: List<Int>,
  // What the neighboring sections put on its first anchor and its last.
  force_before: Vector,
  force_after: Vector,
}
  claim @weather.size == @line.spans.size and @sleeves.size == @line.spans.size
  claim @spans.start >= 0 and @spans.end == @spans.start + @line.spans.size
  claim @points.size == @line.ground.size

fn Rehearsal.section(self, spans: SpanRange, stage: Stage) -> Section {
  proved require 0 <= spans.start < spans.end <= @line.spans.size
  proved require stage.sleeves.size == @line.spans.size

  claim result.spans == spans and every point in result.points { 0 <= point < @line.ground.size }

  (start, end) = (spans.start, spans.end)
  (is_first, is_last) = (start == 0, end == @line.spans.size)

  // As in a step, a point that's right at an inner anchor is under the span after it.
  (near, far) = (@line.pylons[start].position, @line.pylons[end].position)
  var points = List<Int>()
  for i, point in @line.ground {
    if near <= point.position and (is_last or point.position < far) { points.push(i) }
  }

  hanging = stage.shape.spans
  Section {
    line: @line.excerpt(spans, points),
    weather: @weather[start..end],
    sleeves: stage.sleeves[start..end],
    spans,
    points,
    force_before: if is_first { Vector.zero() } else { hanging[start - 1].curve.far_force() },
    force_after: if is_last { Vector.zero() } else { hanging[end].curve.near_force() },
  }
}

// Includes each of the section's trials in the study, or returns the first that's unbalanced.
fn Section.run_trials(self, edit study: Study) -> Trial? {
  proved require @spans.end <= study.peak_tensions.size, @spans.end < study.pylons.size
  proved require every point in @points { 0 <= point < study.clearances.size }

  claim (result is not none) == (Line.balance returned none)
  claim study.covers_all_of(old study)
  claim every Line.outcome(_, _, _, _, _) returned outcome { study.covers(outcome) }
  claim if study.verdict is :unbalanced { (old study).verdict is :unbalanced }

  claim if result is none {
    every trial in trials_in(@spans) {
      @sheds_only_bare(trial) or any Section.run(_, tried) returned some(_) { tried == trial }
    }
  }

  trials = trials_in(@spans)
  for done, trial in trials {
    invariant every earlier in trials[..done] {
      @sheds_only_bare(earlier) or any Section.run(_, tried) returned some(_) { tried == earlier }
    }

    // Shedding only bare spans is exactly the step that sheds nothing, which the study has already.
    if not @drops_ice(trial) { continue }
    outcome = @run(trial) else return trial
    study.include(outcome)
  }

  none
}

fn Section.drops_ice(self, trial: Trial) -> Bool {
  any i, sleeve in @sleeves { sleeve.thickness > 0.0 and trial.sheds(@spans.start + i) }
}

// Returns the section once this trial's spans have shed, or none if it's unbalanced.
fn Section.run(self, trial: Trial) -> Outcome? {
  claim (result is none) == (Line.balance returned none)
  claim every Line.outcome(_, _, _, _, _) returned outcome { identical(result, outcome) }
  claim if result is some(outcome) {
    outcome.verdict is not :unbalanced
      and outcome.start == @spans.start
      and outcome.points == @points
      and outcome.loads.spans.size == @line.spans.size
      and outcome.loads.pylons.size == @line.pylons.size
      and outcome.loads.clearances.size == @points.size
  }

  // The trial's spans lose their ice, and nothing else changes.
  claim before Line.balance(line, _, by_span) {
    identical(line, @line) and identical(by_span, @weather[..])
  }

  claim before Line.balance(_, given, _) {
    given.size == @sleeves.size and every i, sleeve in given {
      sleeve.thickness == if trial.sheds(@spans.start + i) { 0.0 } else { @sleeves[i].thickness }
    }
  }

  sleeves = List.filled_by(@sleeves.size, i => {
    if trial.sheds(@spans.start + i) { ice.bare } else { @sleeves[i] }
  })

  var shape = try @line.balance(sleeves, @weather)

  // The section was solved alone, but its anchors also hold the wires beyond them. An anchor
  // doesn't move, so adding those forces changes its loads and nothing else in the balance.
  shape.insulators[0].wire_force += @force_before
  shape.insulators[sleeves.size].wire_force += @force_after
  @line.outcome(trial, @line.measure(shape, sleeves), @spans.start, @points)
}

// Returns a copy of these spans and ground points, as they are now.
fn Line.excerpt(self, spans: SpanRange, points: [Int]) -> Line {
  proved require 0 <= spans.start < spans.end <= @spans.size
  proved require every point in points { 0 <= point < @ground.size }

  Line {
    wire: @wire,
    pylons: @pylons[spans.start..=spans.end],
    ground: points.map(point => @ground[point]),
    settings: @settings,
    spans: @spans[spans.start..spans.end],
    watch: Watch(points.size),
  }
}

// Judges one balance of an excerpt, and says where that excerpt is in the whole line.
fn Line.outcome(self, trial: Trial, take loads: Loads, start: Int, points: [Int]) -> Outcome {
  require loads.clearances.size == @ground.size

  claim (result.verdict is :safe)
    == ((every span in @spans { not span.is_broken })
      and (every span in result.loads.spans { span.peak_tension < @wire.breaking_strength })
      and (every pylon in result.loads.pylons { not pylon.is_overloaded and not pylon.is_lifted })
      and every i, point in @ground { result.loads.clearances[i] >= point.required_clearance })

  readings = clearance.readings(@ground, loads.clearances)
  Outcome { trial, verdict: @judge(readings, loads), loads, start, points }
}

// Returns how far each span's tension may differ between two balances of one load. Each may leave a
// gap, which at worst comes all from the wire's elastic stretch.
fn Line.tension_margins(self) -> List<F64> {
  List.filled_by(@spans.size, i => {
    2.0 * tolerance * @wire.stiffness / (@pylons[i + 1].position - @pylons[i].position)
  })
}
