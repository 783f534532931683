import ./tests/helpers/sites { flat_site }

// Returns the digits of the spans that a trial sheds.
fn pattern(trial: Trial) -> Text {
  List.filled_by(10, span => if trial.sheds(span) { "{span}" } else { "" }).join("")
}

fn patterns_in(start: Int, end: Int) -> Set<Text> {
  Set.of(trials_in(SpanRange { start, end }).map(pattern))
}

expect pattern(no_shedding) == ""

test "a section runs from each anchor to the next" {
  var site = flat_site(6)
  for i in [2, 3] { site.pylons[i].insulator_length = 0.0 }
  expect sections_of(site.pylons).map(it => (it.start, it.end)) == [(0, 2), (2, 3), (3, 6)]
}

test "a section of one span sheds it or doesn't" { expect patterns_in(4, 5) == Set.of(["4", ""]) }

test "each span, pair and run from the start sheds, and so does the rest of its section" {
  singles = "2 3 4 5 6 3456 2456 2356 2346 2345"
  pairs = "23 34 45 56 456 256 236 234"
  runs = "234 2345 23456 56 6"
  expected: List<Text> = "{singles} {pairs} {runs}".words().map(word => "{word}")
  expect patterns_in(2, 7) == Set.of(expected + [""])
}
