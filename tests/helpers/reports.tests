// Ways for the tests to read what a line reports.

import ../../iceline { Line }
import ../../report { Loads, Report }
import ../../trial { Trial }
import ./weathers { calm }

pub fn loads_at_end(report: Report) -> Loads {
  Loads { spans: report.spans, pylons: report.pylons, clearances: report.clearances }
}

// The expected clearances are rounded to the centimeter.
pub fn expect_clearances(clearances: [F64], expected: [F64]) {
  expect clearances.size == expected.size
  for i, height in expected { expect clearances[i].is_near(height, 0.005) }
}

// Returns how many hours of a calm thaw, which melts 0.3 mm in each, leave the first span bare.
pub fn hours_until_bare(edit line: Line) -> Int {
  for hour in 1..=100 {
    if line.step([calm(5.0)]).conditions[0].ice == 0.0 { return hour }
  }

  panic("the ice never dropped")
}

pub fn shed_by(trial: Trial) -> List<Int> {
  List.filled_by(100, i => i).filter(i => trial.sheds(i))
}
