// What a shedding study tells the caller, and how that's gathered from its trials.

import ./physics/balance { tolerance }
import ./report { Loads, PylonLoad, Verdict }
import ./trial { Trial, no_shedding }

pub data Study {
  // The worst verdict that any trial has, and a trial that has it.
  verdict: Verdict,
  trial: Trial,
  // Each ground point's least clearance, each span's greatest peak tension, and each pylon's
  // greatest loads, in the survey's order. They're empty if the study is unbalanced.
  clearances: List<Worst> = [],
  peak_tensions: List<Worst> = [],
  pylons: List<WorstLoads> = [],
}

// The worst value in any balance of any trial, and a trial that gives it. That's the one that
// sheds nothing, if it's as bad to within the solver's error.
pub data Worst { value: F64, trial: Trial } where not value.is_nan()

// The four loads are those of a pylon's Ratings, so `along` and `across` are never negative.
pub data WorstLoads {
  along: Worst,
  across: Worst,
  downward: Worst,
  swing: Worst,
  // Whether any trial overloads the pylon, and whether any lifts its insulator.
  is_overloaded: Bool,
  is_lifted: Bool,
  // A trial that lifts it, if any does.
  lifted_by: Trial,
}

// What one of a trial's balances shows of a part of the line. `start` is the index of that part's
// first span and pylon, and `points` has the index of each of its ground points.
pub data Outcome { trial: Trial, verdict: Verdict, loads: Loads, start: Int, points: List<Int> }

pub fn unbalanced_by(trial: Trial) -> Study { Study { verdict: :unbalanced, trial } }

// Returns a study that has included nothing yet, so that any outcome is worse.
pub fn Study.new(span_count: Size, point_count: Size) -> Study {
  unloaded = Worst { value: -F64.infinity(), trial: no_shedding }
  pylon = WorstLoads {
    along: unloaded,
    across: unloaded,
    downward: unloaded,
    swing: unloaded,
    is_overloaded: false,
    is_lifted: false,
    lifted_by: no_shedding,
  }

  Study {
    verdict: :safe,
    trial: no_shedding,
    clearances: List.filled(point_count, Worst { value: F64.infinity(), trial: no_shedding }),
    peak_tensions: List.filled(span_count, unloaded),
    pylons: List.filled(span_count + 1, pylon),
  }
}

// Keeps whatever is worse in this outcome. In a tie, the earlier trial stays named.
pub fn Study.include(edit self, outcome: Outcome) {
  proved require @has_place_for(outcome)

  claim @covers(outcome) and @covers_all_of(old self)
  claim @verdict == old @verdict or @verdict == outcome.verdict

  (trial, loads, start) = (outcome.trial, outcome.loads, outcome.start)
  if outcome.verdict.is_worse_than(@verdict) { (@verdict, @trial) = (outcome.verdict, trial) }
  for i, point in outcome.points { @clearances[point].lower(loads.clearances[i], trial) }
  for i, span in loads.spans { @peak_tensions[start + i].raise(span.peak_tension, trial) }
  for i, load in loads.pylons { @pylons[start + i].include(load, trial) }
}

// Whether nothing in this outcome is worse than the study says.
pub spec fn Study.covers(self, outcome: Outcome) -> Bool {
  opaque
  (loads, start) = (outcome.loads, outcome.start)
  @has_place_for(outcome)
    and severity(@verdict) >= severity(outcome.verdict)
    and (every i, point in outcome.points { not loads.clearances[i] < @clearances[point].value })
    and (every i, span in loads.spans { not span.peak_tension > @peak_tensions[start + i].value })
    and every i, load in loads.pylons { @pylons[start + i].covers(load) }
}

pub spec fn Study.covers_all_of(self, earlier: Study) -> Bool {
  every outcome: Outcome {
    if earlier.covers(outcome) { @covers(outcome) }
  }
}

spec fn WorstLoads.covers(self, load: PylonLoad) -> Bool {
  not load.force.x.abs() > @along.value
    and not load.force.y.abs() > @across.value
    and not -load.force.z > @downward.value
    and not load.swing > @swing.value
    and (@is_overloaded or not load.is_overloaded)
    and (@is_lifted or not load.is_lifted)
}

spec fn severity(verdict: Verdict) -> Int {
  match verdict {
    :safe => 0
    :lifted => 1
    :too_low => 2
    :overloaded => 3
    :broken => 4
    :unbalanced => 5
  }
}

pub spec fn Study.has_sizes(self, span_count: Int, point_count: Int) -> Bool {
  @clearances.size == point_count
    and @peak_tensions.size == span_count
    and @pylons.size == span_count + 1
}

pub spec fn Study.has_place_for(self, outcome: Outcome) -> Bool {
  outcome.start >= 0
    and outcome.start + outcome.loads.spans.size <= @peak_tensions.size
    and outcome.start + outcome.loads.pylons.size <= @pylons.size
    and outcome.points.size == outcome.loads.clearances.size
    and every point in outcome.points { 0 <= point < @clearances.size }
}

// Two balances of one load differ by less than this in a clearance, in meters, and in a swing, in
// degrees. A gap in a wire moves its sag by about ten times as much.
const clearance_margin = 100.0 * tolerance
const swing_margin = 1000.0 * tolerance

// Names the trial that sheds nothing wherever it's as bad to within the solver's error, and keeps
// every value. `unshed` is the study of that trial alone, and `margins` has the error in each
// span's tension.
pub fn Study.settle_ties(edit self, unshed: Study, margins: [F64]) {
  proved require @has_sizes(margins.size, unshed.clearances.size)
  proved require unshed.has_sizes(margins.size, @clearances.size)

  claim @covers_all_of(old self)

  for i, edit least in @clearances { least.settle_tie(unshed.clearances[i], clearance_margin) }
  for i, edit peak in @peak_tensions { peak.settle_tie(unshed.peak_tensions[i], margins[i]) }
  for i, edit pylon in @pylons {
    from_both_sides = margins[max(i - 1, 0)..min(i + 1, margins.size)].sum()
    pylon.settle_ties(unshed.pylons[i], from_both_sides)
  }
}

fn WorstLoads.include(edit self, load: PylonLoad, trial: Trial) {
  @along.raise(load.force.x.abs(), trial)
  @across.raise(load.force.y.abs(), trial)
  @downward.raise(-load.force.z, trial)
  @swing.raise(load.swing, trial)
  if load.is_overloaded { @is_overloaded = true }
  if load.is_lifted and not @is_lifted { (@is_lifted, @lifted_by) = (true, trial) }
}

fn WorstLoads.settle_ties(edit self, unshed: WorstLoads, force_margin: F64) {
  @along.settle_tie(unshed.along, force_margin)
  @across.settle_tie(unshed.across, force_margin)
  @downward.settle_tie(unshed.downward, force_margin)
  @swing.settle_tie(unshed.swing, swing_margin)
}

fn Worst.raise(edit self, value: F64, trial: Trial) {
  if value > @value { self = Worst { value, trial } }
}

fn Worst.lower(edit self, value: F64, trial: Trial) {
  if value < @value { self = Worst { value, trial } }
}

fn Worst.settle_tie(edit self, unshed: Worst, margin: F64) {
  if (@value - unshed.value).abs() <= margin { @trial = no_shedding }
}
