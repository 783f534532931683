// Studies 1,000 iced spans over hills, with 30,000 ground points. It takes the number of spans from
// one anchor to the next, and optionally how many seconds of processor time the study may use. It
// fails if the study doesn't balance, or a step doesn't bear out its least clearance.
#include <algorithm>
#include <cmath>
#include <cstdio>
#include <cstdlib>
#include <ctime>

#include "sample_line.hpp"

using namespace iceline;

static const int span_count = 1000;
static const Weather thaw = {.temperature = 1, .crosswind = 10, .rain = 0};

int main(int argc, char **argv) {
  int section_size = argc > 1 ? std::atoi(argv[1]) : 10;
  double max_seconds = argc > 2 ? std::atof(argv[2]) : INFINITY;
  if (section_size < 1) return 2;

  Survey survey = hilly_line(span_count);
  for (Span &span : survey.spans) span.condition.ice = 0.02;
  for (int i = 0; i < span_count; i += section_size) {
    Pylon &anchor = survey.pylons[i];
    anchor.height -= std::exchange(anchor.insulator_length, 0);
  }

  Line line(survey);
  std::clock_t start = std::clock();
  Study study = line.study({thaw});
  double seconds = double(std::clock() - start) / CLOCKS_PER_SEC;
  std::printf("A study with an anchor every %d spans took %.2f s.\n", section_size, seconds);
  if (seconds >= max_seconds || study.clearances.size() != survey.ground.size()) {
    std::puts("It was too slow, or didn't balance.");
    return 1;
  }

  Worst least = std::ranges::min(study.clearances, {}, &Worst::value);
  Report report = line.step({thaw}, spans_to_shed(least.trial));
  std::vector<double> both = report.under_lost_ice.clearances;
  both.insert(both.end(), report.clearances.begin(), report.clearances.end());
  if (both.empty() || !(std::abs(std::ranges::min(both) - least.value) < 1e-3)) {
    std::puts("The step didn't give the study's least clearance.");
    return 1;
  }
}
