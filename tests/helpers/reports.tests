// Ways for the tests to read what a line reports.

import ../../report { Loads, Report }

pub fn loads_at_end(report: Report) -> Loads {
  Loads { spans: report.spans, pylons: report.pylons, clearances: report.clearances }
}

// The expected clearances are rounded to the centimeter.
pub fn expect_clearances(clearances: [F64], expected: [F64]) {
  expect clearances.size == expected.size
  for i, height in expected { expect clearances[i].is_near(height, 0.005) }
}
