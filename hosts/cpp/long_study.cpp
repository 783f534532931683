// Studies 1,000 iced spans over hills, with 30,000 ground points. It takes the number of spans from
// one anchor to the next, and optionally how many seconds of processor time the study may use. It
// fails if the study doesn't balance, or real steps don't bear out its least clearance.
#include <algorithm>
#include <cmath>
#include <cstdio>
#include <cstdlib>
#include <ctime>

#include "sample_line.hpp"

using namespace iceline;

static const int span_count = 1000;
static const Weather windy_thaw = {.temperature = 1, .crosswind = 10, .rain = 0};

static double least_of(const std::vector<double> &clearances) {
  return clearances.empty() ? -INFINITY : std::ranges::min(clearances);
}

// Returns the least clearance in a trial's three balances, or minus infinity if one fails.
static double least_clearance(Survey survey, const std::vector<int64_t> &shed) {
  Report report = Line(survey).step({windy_thaw}, shed);

  // This line's first balance has those spans bare, and all of the others' ice.
  Report unshed = Line(survey).step({windy_thaw});
  for (int i = 0; i < span_count; i++) survey.spans[i].condition.stretch = unshed.conditions[i].stretch;
  for (int64_t span : shed) survey.spans[span].condition.ice = 0;
  Report early = Line(survey).step({windy_thaw});
  return std::min({least_of(report.under_lost_ice.clearances), least_of(report.clearances),
                   least_of(early.under_lost_ice.clearances)});
}

int main(int argc, char **argv) {
  int section_size = argc > 1 ? std::atoi(argv[1]) : 10;
  double max_seconds = argc > 2 ? std::atof(argv[2]) : INFINITY;
  if (section_size < 1) return 2;

  Survey survey = hilly_line(span_count);
  for (Span &span : survey.spans) span.condition.ice = 0.02;
  for (int i = 0; i < span_count; i += section_size) {
    Pylon &anchor = survey.pylons[i];
    anchor.height -= std::exchange(anchor.insulator_length, 0);
  }

  Line line(survey);
  std::clock_t start = std::clock();
  Study study = line.study({windy_thaw});
  double seconds = double(std::clock() - start) / CLOCKS_PER_SEC;
  std::printf("A study with an anchor every %d spans took %.2f s.\n", section_size, seconds);
  if (seconds >= max_seconds || study.clearances.size() != survey.ground.size()) {
    std::puts("It was too slow, or didn't balance.");
    return 1;
  }

  Worst least = std::ranges::min(study.clearances, {}, &Worst::value);
  if (!(std::abs(least_clearance(survey, spans_to_shed(least.trial)) - least.value) < 1e-3)) {
    std::puts("The steps didn't give the study's least clearance.");
    return 1;
  }
}
