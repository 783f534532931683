// An ice storm on five spans, and then a thaw that reaches the middle one first.
#include <algorithm>
#include <cmath>
#include <cstdio>
#include <string>

#include "sample_line.hpp"

using namespace iceline;

static const int span_count = 5;
static const int first_hour_of_thaw = 10;

static std::vector<Weather> weather_at(int hour) {
  if (hour < 2) return {{.temperature = 1, .crosswind = 3, .rain = 0}};
  if (hour < first_hour_of_thaw) return {{.temperature = -3, .crosswind = 9, .rain = 5}};
  if (hour >= 15) return {{.temperature = 6, .crosswind = 4, .rain = 0}};

  std::vector<Weather> weather(span_count, {.temperature = -1, .crosswind = 4, .rain = 0});
  weather[2].temperature = 6;
  return weather;
}

static const char *name(Verdict verdict) {
  switch (verdict) {
    case Verdict::unbalanced: return "UNBALANCED";
    case Verdict::broken: return "BROKEN";
    case Verdict::overloaded: return "OVERLOADED";
    case Verdict::too_low: return "TOO LOW";
    case Verdict::lifted: return "LIFTED";
    case Verdict::safe: return "safe";
  }
  std::abort();
}

static void print_hour(const Report &report) {
  std::printf("%4lld  ", (long long)report.tick);
  for (const Condition &condition : report.conditions) std::printf("%3.0f", condition.ice * 1000);
  if (report.verdict == Verdict::unbalanced) {
    std::printf("%38s%s\n", "", name(report.verdict));
    return;
  }

  // The anchors at the ends always carry the whole pull, so they're left out.
  double uneven_pull = 0, swing = 0;
  for (size_t i = 1; i + 1 < report.pylons.size(); i++) {
    uneven_pull = std::max(uneven_pull, std::abs(report.pylons[i].force.x));
    swing = std::max(swing, report.pylons[i].swing);
  }
  std::printf("  %9.0f N  %5.1f deg  %8.2f m  %s", uneven_pull, swing,
              std::ranges::min(report.clearances), name(report.verdict));

  const std::vector<double> &earlier = report.under_lost_ice.clearances;
  if (!earlier.empty()) std::printf(" (%.2f m under lost ice)", std::ranges::min(earlier));
  std::puts("");
}

static std::string describe(const Trial &trial) {
  std::string spans;
  for (int64_t span : spans_to_shed(trial)) spans += (spans.empty() ? "" : ", ") + std::to_string(span);
  return spans.empty() ? "no shedding" : "shedding " + spans;
}

static void print_warning(const Survey &survey, const Study &study) {
  std::printf("      Worst shedding before the thaw: %s (%s)\n", name(study.verdict),
              describe(study.trial).c_str());
  if (study.verdict == Verdict::unbalanced) return;

  auto least = std::ranges::min_element(study.clearances, {}, &Worst::value);
  std::printf("        At %.0f m the wire could sink to %.2f m (%s)\n",
              survey.ground[least - study.clearances.begin()].position, least->value,
              describe(least->trial).c_str());
  for (size_t i = 0; i < study.pylons.size(); i++) {
    if (!study.pylons[i].is_overloaded) continue;
    const Worst &along = study.pylons[i].along;
    std::printf("        Pylon %zu, rated for %.0f N, could be pulled with %.0f N (%s)\n", i,
                survey.pylons[i].ratings.along, along.value, describe(along.trial).c_str());
  }
}

int main() {
  Survey survey = flat_line(span_count);
  survey.ground[1].height = 2.8;  // A road on an embankment.
  for (int i = 1; i < span_count; i++) survey.pylons[i].ratings.along = 5000;

  Line line(survey);
  std::vector<Violation> violations;
  Report report;
  std::puts("hour  ice (mm) by span  uneven pull      swing   clearance");
  for (int hour = 0; hour < 20; hour++) {
    if (hour == first_hour_of_thaw) print_warning(survey, line.study(weather_at(hour)));
    report = line.step(weather_at(hour));
    print_hour(report);
    violations.insert(violations.end(), report.violations.begin(), report.violations.end());
  }
  for (const Violation &violation : line.finish()) violations.push_back(violation);

  for (const Violation &violation : violations) {
    std::printf("At %.0f m the wire was too low from hour %lld to hour %lld, down to %.2f m.\n",
                survey.ground[violation.point].position, (long long)violation.first_tick,
                (long long)violation.last_tick, violation.least_clearance);
  }
  std::printf("Span 1 is left %.0f mm longer for good.\n", report.conditions[1].stretch * 300e3);
}
