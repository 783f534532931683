// Runs 1,000 spans over hills, with 30,000 ground points, through a storm every ten days. It takes
// the number of hours, and optionally a length to cut from every span before each. It fails if an
// hour doesn't balance, or its pylons don't carry the weight.
#include <cmath>
#include <cstdio>
#include <cstdlib>

#include "sample_line.hpp"

using namespace iceline;

static const int span_count = 1000;

static Weather weather_at(int hour, int span) {
  double phase = 2 * M_PI * hour / 240;
  return {.temperature = 3 + 9 * std::cos(phase) + 2 * std::sin(span * 0.7),
          .crosswind = 12 * std::sin(hour * 0.37 + span * 0.01),
          .rain = std::cos(phase) < -0.9 ? 1.5 : 0};
}

// Returns the weight of the insulators, the wires and their ice, in newtons.
static double weight_of(const Survey &survey, const std::vector<Condition> &conditions, double cut) {
  const double g = 9.80665;
  const Wire &wire = survey.wire;
  double mass = 0;
  for (const Pylon &pylon : survey.pylons) mass += pylon.insulator_mass;
  for (int i = 0; i < span_count; i++) {
    const Pylon &near = survey.pylons[i], &far = survey.pylons[i + 1];
    double rise = far.height - far.insulator_length - near.height + near.insulator_length;
    double scale = 2 * survey.spans[i].strung_tension / (wire.mass * g);
    double length = std::hypot(rise, scale * std::sinh((far.position - near.position) / scale));
    double ice = conditions[i].ice;
    mass += (length - cut) * (wire.mass + 900 * M_PI * ice * (wire.diameter + ice));
  }
  return mass * g;
}

int main(int argc, char **argv) {
  int hours = argc > 1 ? std::atoi(argv[1]) : 240;
  double cut = argc > 2 ? std::atof(argv[2]) : 0;
  Survey survey = hilly_line(span_count);
  Line line(survey);
  std::vector<Weather> weather(span_count);
  size_t violations = 0;
  for (int hour = 0; hour < hours; hour++) {
    for (int span = 0; span < span_count; span++) weather[span] = weather_at(hour, span);
    if (cut > 0) {
      for (int span = 0; span < span_count; span++) line.cut(span, cut);
    }
    Report report = line.step(weather);
    if (report.verdict == Verdict::unbalanced || report.clearances.size() != survey.ground.size()) {
      std::printf("Hour %d didn't balance.\n", hour);
      return 1;
    }
    double carried = 0;
    for (const PylonLoad &pylon : report.pylons) carried -= pylon.force.z;
    if (!(std::abs(carried - weight_of(survey, report.conditions, cut * (hour + 1))) < 0.01)) {
      std::printf("In hour %d the pylons didn't carry the weight.\n", hour);
      return 1;
    }
    violations += report.violations.size();
  }
  std::printf("%d hours balanced, with %zu violations.\n", hours, violations + line.finish().size());
}
