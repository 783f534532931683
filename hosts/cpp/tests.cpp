// Tests the built library as a C++ program sees it.
#include <cmath>
#include <cstdio>
#include <cstdlib>
#include <future>

#include "sample_line.hpp"

using namespace iceline;

#define EXPECT(condition) expect(condition, #condition, __LINE__)

static void expect(bool is_true, const char *what, int line) {
  if (is_true) return;
  std::printf("tests.cpp:%d: failed: %s\n", line, what);
  std::exit(1);
}

static const Weather mild = {.temperature = 15, .crosswind = 0, .rain = 0};
static const Weather frost = {.temperature = -2, .crosswind = 0, .rain = 0};
static const Weather freezing_rain = {.temperature = -2, .crosswind = 8, .rain = 4};

// Returns the message that the call was refused with, or an empty one.
template <class Error = Refused, class Call>
static std::string refusal(Call call) {
  try {
    call();
  } catch (const Error &refused) {
    return refused.what();
  }
  return "";
}

static Survey iced_line(int span_count, double ice) {
  Survey survey = flat_line(span_count);
  for (Span &span : survey.spans) span.condition.ice = ice;
  return survey;
}

static void a_line_outlives_its_survey_and_hangs_as_strung() {
  Line line(flat_line(3));
  Report report = line.step({mild});
  EXPECT(report.tick == 0 && report.verdict == Verdict::safe);
  EXPECT(report.spans.size() == 3 && report.pylons.size() == 4);
  EXPECT(std::abs(report.pylons[0].force.x - 28e3) < 0.01);
  EXPECT(std::abs(report.spans[1].sag - 6.418) < 0.001);
  EXPECT(report.clearances.size() == 3 && std::abs(report.clearances[1] - 13.568) < 0.001);
}

static void shedding_pulls_the_wire_toward_the_iced_spans() {
  Line line(iced_line(3, 0.02));
  Report report = line.step({frost}, {1});
  EXPECT(report.conditions[0].ice == 0.02 && report.conditions[1].ice == 0);
  EXPECT(report.pylons[1].force.x < 0 && report.pylons[1].clamp.x < 299.9);
  EXPECT(report.pylons[2].force.x > 0 && report.pylons[2].clamp.x > 600.1);
}

static void the_loads_under_lost_ice_are_reported_apart() {
  Line line(iced_line(3, 0.035));
  Weather breeze = {.temperature = -2, .crosswind = 5, .rain = 0};
  Report report = line.step({breeze}, {0, 1, 2});
  Loads lost = report.under_lost_ice;
  EXPECT(lost.spans.size() == 3 && lost.pylons.size() == 4 && lost.clearances.size() == 3);
  EXPECT(std::abs(lost.clearances[1] - 9.13) < 0.005 && std::abs(report.clearances[1] - 12.24) < 0.005);
  EXPECT(std::abs(lost.spans[1].peak_tension - 81.0e3) < 50);
  EXPECT(std::abs(report.spans[1].peak_tension - 23.3e3) < 50);
  EXPECT(lost.pylons[1].force.z < 4 * report.pylons[1].force.z);

  lost = line.step({breeze}).under_lost_ice;
  EXPECT(lost.spans.empty() && lost.pylons.empty() && lost.clearances.empty());
}

static void bad_input_is_refused_with_a_reason() {
  Survey survey = flat_line(2);
  survey.ground[1].position = 601;
  EXPECT(refusal([&] { Line line(survey); }) == "ground point 1 isn't between the first and last pylons");
  survey.ground[0].height = -9999;
  EXPECT(refusal([&] { Line line(survey); }) ==
         "ground point 0 has a number that isn't finite, a negative clearance, "
         "or a height that isn't from -900 to 9,000 m");
  EXPECT(refusal([] { Line line(Survey{}); }).starts_with("the wire's numbers"));
  EXPECT(refusal([] { Line line(flat_line(2), Settings{}); }).starts_with("shed_fraction"));

  Line line(flat_line(2));
  Weather gap = {.temperature = NAN, .crosswind = 0, .rain = 0};
  EXPECT(refusal([&] { line.step({mild, gap}); }).starts_with("weather 1 "));
  Weather flood = {.temperature = -1, .crosswind = 0, .rain = 1e300};
  EXPECT(refusal([&] { line.step({mild, flood}); }).starts_with("weather 1 "));
  Weather code = {.temperature = 15, .crosswind = 999.9, .rain = 0};
  EXPECT(refusal([&] { line.step({code}); }) ==
         "weather 0 must have a temperature from -90 to 60 °C, a crosswind from -90 to 90 m/s, "
         "and rain from 0 to 400 mm");
  EXPECT(refusal([&] { line.step({}); }).starts_with("give one weather"));
  EXPECT(refusal([&] { line.step({mild}, {-1}); }) == "there's no span -1 to shed or cut");
  EXPECT(line.step({mild}).tick == 0);
}

static void an_unbalanced_step_is_flagged() {
  Line line(iced_line(3, 0.02), {.shed_fraction = 0.2, .max_iterations = 1});
  Report report = line.step({frost}, {1});
  EXPECT(report.verdict == Verdict::unbalanced && report.pylons.empty() && report.clearances.empty());
}

static void a_break_and_a_lifted_insulator_have_their_own_verdicts() {
  EXPECT(Line(iced_line(3, 0.08)).step({frost}).verdict == Verdict::broken);
  EXPECT(Line(iced_line(3, 0.08)).step({frost}, {0, 1, 2}).verdict == Verdict::broken);

  Survey valley = flat_line(2);
  valley.ground.clear();
  valley.pylons[1].height = 0;
  Report report = Line(valley).step({{.temperature = -30, .crosswind = 0, .rain = 0}});
  EXPECT(report.verdict == Verdict::lifted && report.pylons[1].is_lifted);
}

static void a_pylon_is_overloaded_above_its_rating() {
  Survey survey = iced_line(3, 0.02);
  survey.pylons[1].ratings.downward = 13e3;
  Report report = Line(survey).step({frost}, {0, 1, 2});
  EXPECT(report.verdict == Verdict::overloaded);
  EXPECT(report.under_lost_ice.pylons[1].is_overloaded && !report.pylons[1].is_overloaded);

  survey.pylons[3].ratings.along = -1;
  EXPECT(refusal([&] { Line line(survey); }) ==
         "pylon 3 has a number that isn't finite, a negative length, mass or rating, "
         "or a height that isn't from -900 to 9,000 m");
}

static void the_settings_say_when_ice_drops() {
  // This melts 2.2 mm of the 10.
  Weather warm_breeze = {.temperature = 5, .crosswind = 5, .rain = 0};
  Survey survey = iced_line(1, 0.01);
  EXPECT(Line(survey).step({warm_breeze}).conditions[0].ice == 0);
  Line clinging(survey, {.shed_fraction = 0.5, .max_iterations = 100});
  EXPECT(std::abs(clinging.step({warm_breeze}).conditions[0].ice - 0.00776) < 1e-5);
}

static void stretch_carries_over_to_the_next_survey() {
  Survey survey = iced_line(1, 0.035);
  Report first = Line(survey).step({frost}, {0});
  survey.spans[0].condition = first.conditions[0];
  Report next = Line(survey).step({frost});
  EXPECT(first.conditions[0].stretch > 0.0005);
  EXPECT(next.conditions[0].stretch == first.conditions[0].stretch);
  EXPECT(std::abs(next.spans[0].sag - first.spans[0].sag) < 1e-4);
}

static void a_break_carries_over_until_its_mark_is_cleared() {
  Survey survey = iced_line(1, 0.08);
  survey.ground.clear();
  survey.spans[0].condition = Line(survey).step({frost}, {0}).conditions[0];
  EXPECT(survey.spans[0].condition.is_broken);
  EXPECT(Line(survey).step({frost}).verdict == Verdict::broken);
  survey.spans[0].condition.is_broken = false;
  EXPECT(Line(survey).step({frost}).verdict == Verdict::safe);
}

static void a_thaw_carries_over_to_the_next_survey() {
  Survey survey = iced_line(1, 0.02);
  Condition &record = survey.spans[0].condition;
  Weather slow_thaw = {.temperature = 2, .crosswind = 3, .rain = 0};
  for (int hour = 0; hour < 6; hour++) record = Line(survey).step({slow_thaw}).conditions[0];
  EXPECT(std::abs(record.ice - 0.01651) < 5e-6 && record.thickest_ice == 0.02);
  record = Line(survey).step({slow_thaw}).conditions[0];
  EXPECT(record.ice == 0 && record.thickest_ice == 0);
}

static void each_violation_is_reported_once() {
  Survey survey = iced_line(3, 0.02);
  for (GroundPoint &point : survey.ground) point.required_clearance = 11.5;
  Line line(survey);
  EXPECT(line.step({frost}).verdict == Verdict::safe);
  EXPECT(line.step({frost}, {1}).verdict == Verdict::too_low);
  EXPECT(line.step({frost}).violations.empty());
  EXPECT(line.step({frost}, {0}).violations.empty());

  std::vector<Violation> ended = line.step({frost}).violations;
  EXPECT(ended.size() == 1 && ended[0].point == 0);
  EXPECT(ended[0].first_tick == 1 && ended[0].last_tick == 3);

  std::vector<Violation> rest = line.finish();
  EXPECT(rest.size() == 1 && rest[0].point == 2);
  EXPECT(rest[0].first_tick == 1 && rest[0].last_tick == 4);
}

static void a_study_names_a_shedding_that_a_step_can_carry_out() {
  Survey survey = iced_line(7, 0.02);
  survey.pylons[3].ratings.along = 3000;
  Line line(survey);
  Study study = std::as_const(line).study({frost});
  EXPECT(study.verdict == Verdict::overloaded);
  EXPECT(spans_to_shed(study.trial) == std::vector<int64_t>({3, 4, 5, 6}));
  EXPECT(study.clearances.size() == 7 && study.peak_tensions.size() == 7 && study.pylons.size() == 8);
  EXPECT(study.pylons[3].is_overloaded && std::abs(study.pylons[3].along.value - 3347) < 0.5);
  EXPECT(std::abs(study.peak_tensions[0].value - 60.67e3) < 5);
  EXPECT(spans_to_shed(study.peak_tensions[0].trial).empty());

  Worst least = study.clearances[3];
  EXPECT(spans_to_shed(least.trial) == std::vector<int64_t>({0, 1, 2, 4, 5, 6}));
  Report report = line.step({frost}, spans_to_shed(least.trial));
  EXPECT(report.tick == 0 && std::abs(report.clearances[3] - least.value) < 1e-4);
}

static void a_study_can_be_refused_or_unbalanced() {
  Line line(iced_line(7, 0.02), {.shed_fraction = 0.2, .max_iterations = 1});
  Weather code = {.temperature = -2, .crosswind = 999.9, .rain = 0};
  EXPECT(refusal([&] { line.study({code}); }).starts_with("weather 0 "));
  Study study = line.study({frost});
  EXPECT(study.verdict == Verdict::unbalanced);
  EXPECT(study.clearances.empty() && study.peak_tensions.empty() && study.pylons.empty());
}

static void a_cut_ends_a_violation_and_carries_over_to_the_next_survey() {
  Survey survey = flat_line(1);
  survey.ground[0].required_clearance = 14;
  Line line(survey);
  EXPECT(line.step({mild}).verdict == Verdict::too_low);
  line.cut(0, 0.1);
  Report report = line.step({mild});
  EXPECT(report.tick == 1 && report.verdict == Verdict::safe && report.violations.size() == 1);
  EXPECT(std::abs(report.clearances[0] - 14.23) < 0.005 && report.conditions[0].cut == 0.1);

  survey.spans[0].condition = report.conditions[0];
  EXPECT(std::abs(Line(survey).step({mild}).clearances[0] - report.clearances[0]) < 1e-4);
}

static void a_bad_cut_is_refused_with_a_reason() {
  Line line(flat_line(3));
  EXPECT(refusal([&] { line.cut(3, -1); }) == "there's no span 3 to shed or cut");
  for (double length : {-0.1, 3.01, double(INFINITY), double(NAN)}) {
    EXPECT(refusal([&] { line.cut(1, length); }) ==
           "span 1 has an impossible tension, temperature, ice, stretch or cut "
           "(its strung temperature must be from -90 to 90 °C, "
           "and cuts must be 0 or more, and total at most 1% of the distance between its pylons)");
  }
  Report report = line.step({mild});
  EXPECT(report.tick == 0 && std::abs(report.clearances[1] - 13.57) < 0.005);
}

static void a_line_can_be_moved_but_only_finished_once() {
  std::vector<Line> lines;
  for (int count = 1; count <= 5; count++) lines.emplace_back(flat_line(count));
  lines.erase(lines.begin());
  EXPECT(lines[0].step({mild}).spans.size() == 2);
  EXPECT(lines[0].finish().empty());
  EXPECT(refusal<std::logic_error>([&] { lines[0].finish(); }) == "the line has been finished or moved");
}

static void lines_on_different_threads_agree() {
  auto storm = [] {
    Line line(flat_line(20));
    for (int hour = 0; hour < 200; hour++) line.step({freezing_rain}, {hour % 20});
    return line.step({frost}).pylons[7].force.x;
  };
  std::vector<std::future<double>> runs;
  for (int i = 0; i < 4; i++) runs.push_back(std::async(std::launch::async, storm));
  double alone = storm();
  for (auto &run : runs) EXPECT(run.get() == alone);
}

int main() {
  a_line_outlives_its_survey_and_hangs_as_strung();
  shedding_pulls_the_wire_toward_the_iced_spans();
  the_loads_under_lost_ice_are_reported_apart();
  bad_input_is_refused_with_a_reason();
  an_unbalanced_step_is_flagged();
  a_break_and_a_lifted_insulator_have_their_own_verdicts();
  a_pylon_is_overloaded_above_its_rating();
  the_settings_say_when_ice_drops();
  stretch_carries_over_to_the_next_survey();
  a_break_carries_over_until_its_mark_is_cleared();
  a_thaw_carries_over_to_the_next_survey();
  each_violation_is_reported_once();
  a_study_names_a_shedding_that_a_step_can_carry_out();
  a_study_can_be_refused_or_unbalanced();
  a_cut_ends_a_violation_and_carries_over_to_the_next_survey();
  a_bad_cut_is_refused_with_a_reason();
  a_line_can_be_moved_but_only_finished_once();
  lines_on_different_threads_agree();
  std::puts("The C++ tests passed.");
}
