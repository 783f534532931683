// Wraps the library's C interface in C++ types that free themselves. iceline.h describes each field.
#pragma once

#include <optional>
#include <stdexcept>
#include <string>
#include <utility>
#include <vector>

// Without this the C types are hidden symbols, and g++ warns about any class that holds one.
#ifndef STET_HIDES_NOTHING
#define STET_HIDES_NOTHING
#endif
#include "iceline.h"

namespace iceline {

using Condition = iceline_Condition;
using GroundPoint = iceline_GroundPoint;
using Pylon = iceline_Pylon;
using PylonLoad = iceline_PylonLoad;
using Ratings = iceline_Ratings;
using Settings = iceline_Settings;
using Span = iceline_Span;
using SpanLoad = iceline_SpanLoad;
using Trial = iceline_Trial;
using Violation = iceline_Violation;
using Weather = iceline_Weather;
using Wire = iceline_Wire;
using Worst = iceline_Worst;
using WorstLoads = iceline_WorstLoads;

struct Survey {
  Wire wire{};
  std::vector<Pylon> pylons;
  std::vector<Span> spans;
  std::vector<GroundPoint> ground;
};

enum class Verdict : iceline_Verdict {
  unbalanced = iceline_Verdict_unbalanced,
  broken = iceline_Verdict_broken,
  overloaded = iceline_Verdict_overloaded,
  too_low = iceline_Verdict_too_low,
  lifted = iceline_Verdict_lifted,
  safe = iceline_Verdict_safe,
};

struct Loads {
  std::vector<SpanLoad> spans;
  std::vector<PylonLoad> pylons;
  std::vector<double> clearances;
};

struct Report {
  int64_t tick = 0;
  Verdict verdict = Verdict::unbalanced;
  std::vector<Condition> conditions;
  // These are at the end of the hour. They're empty if the step is unbalanced.
  std::vector<SpanLoad> spans;
  std::vector<PylonLoad> pylons;
  std::vector<double> clearances;
  // The violations that this tick has ended. Line::finish returns the rest.
  std::vector<Violation> violations;
  // The line with each span's heaviest ice of the hour. Its lists are empty if no ice was lost, or
  // if the step is unbalanced.
  Loads under_lost_ice;
};

struct Study {
  // The first verdict that any trial has, and a trial that has it.
  Verdict verdict = Verdict::unbalanced;
  Trial trial{};
  // The worst of any trial, for each ground point, span and pylon. They're empty if the study is
  // unbalanced.
  std::vector<Worst> clearances;
  std::vector<Worst> peak_tensions;
  std::vector<WorstLoads> pylons;
};

// Returns the list that makes Line::step carry out a study's trial. In a thaw, that step can be
// milder than the study.
inline std::vector<int64_t> spans_to_shed(const Trial &trial) {
  std::vector<int64_t> shed;
  for (int64_t span = trial.spans.start; span < trial.spans.end; span++) {
    if (iceline_Trial_sheds(&trial, span)) shed.push_back(span);
  }
  return shed;
}

namespace detail {

inline void drop(iceline_Report *report) { iceline_drop_Report(report); }
inline void drop(iceline_Study *study) { iceline_drop_Study(study); }
inline void drop(iceline_Text *text) { iceline_drop_Text(text); }
inline void drop(iceline_ViolationList *list) { iceline_drop_ViolationList(list); }

// Frees a value that the library made, even if copying it throws.
template <class T>
struct Owned {
  T value;
  explicit Owned(T made) : value(made) {}
  Owned(const Owned &) = delete;
  Owned &operator=(const Owned &) = delete;
  ~Owned() { drop(&value); }
};

template <class List>
auto to_vector(const List &list) {
  return std::vector(list.data, list.data + list.size);
}

inline std::string message(const iceline_Problem &problem) {
  Owned<iceline_Text> text(iceline_Problem_message(&problem));
  return {text.value.data, text.value.size};
}

}  // namespace detail

// Thrown for input that the library refuses. The call has changed nothing.
struct Refused : std::invalid_argument {
  iceline_Problem problem;
  explicit Refused(iceline_Problem why) : std::invalid_argument(detail::message(why)), problem(why) {}
};

// Use each line from one thread at a time. Different lines share nothing.
class Line {
 public:
  explicit Line(const Survey &survey, const Settings &settings = iceline_default_settings())
      : line_(make(survey, settings)) {}
  Line(Line &&other) noexcept : line_(std::exchange(other.line_, std::nullopt)) {}
  Line &operator=(Line other) noexcept {
    std::swap(line_, other.line_);
    return *this;
  }
  ~Line() {
    if (line_) iceline_drop_Line(&*line_);
  }

  // Passes one hour. `weather` has one item for the whole line, or one for each span. The spans
  // listed in `shed` lose all their ice.
  Report step(const std::vector<Weather> &weather, const std::vector<int64_t> &shed = {}) {
    auto result =
        iceline_Line_step(handle(), {weather.data(), weather.size()}, {shed.data(), shed.size()});
    if (result.kind == iceline_ReportOrProblem_failed) throw Refused(result.failed);

    detail::Owned<iceline_Report> owned(result.ok);
    const iceline_Report &report = owned.value;
    return {
        .tick = report.tick,
        .verdict = Verdict(report.verdict),
        .conditions = detail::to_vector(report.conditions),
        .spans = detail::to_vector(report.spans),
        .pylons = detail::to_vector(report.pylons),
        .clearances = detail::to_vector(report.clearances),
        .violations = detail::to_vector(report.violations),
        .under_lost_ice = {.spans = detail::to_vector(report.under_lost_ice.spans),
                           .pylons = detail::to_vector(report.under_lost_ice.pylons),
                           .clearances = detail::to_vector(report.under_lost_ice.clearances)},
    };
  }

  // Tries many patterns of shedding, and returns the worst that they do. Each is tried as the next
  // step with this weather, and also while every other span still has its heaviest ice of that hour.
  // Other patterns could be worse.
  Study study(const std::vector<Weather> &weather) const {
    auto result = iceline_Line_study(handle(), {weather.data(), weather.size()});
    if (result.kind == iceline_StudyOrProblem_failed) throw Refused(result.failed);

    detail::Owned<iceline_Study> owned(result.ok);
    const iceline_Study &study = owned.value;
    return {
        .verdict = Verdict(study.verdict),
        .trial = study.trial,
        .clearances = detail::to_vector(study.clearances),
        .peak_tensions = detail::to_vector(study.peak_tensions),
        .pylons = detail::to_vector(study.pylons),
    };
  }

  // Cuts `length` meters, measured as the wire was strung, out of one span. This takes no tick, and
  // the next step or study balances the shorter wire.
  void cut(int64_t span, double length) {
    auto result = iceline_Line_cut(handle(), span, length);
    if (result.kind == iceline_NothingOrProblem_failed) throw Refused(result.failed);
  }

  // Ends the run, and returns the violations that were still under way at its last tick.
  std::vector<Violation> finish() {
    detail::Owned<iceline_ViolationList> violations(iceline_Line_finish({handle()}));
    line_.reset();
    return detail::to_vector(violations.value);
  }

 private:
  const iceline_Line *handle() const {
    if (!line_) throw std::logic_error("the line has been finished or moved");
    return &*line_;
  }
  iceline_Line *handle() { return const_cast<iceline_Line *>(std::as_const(*this).handle()); }

  static iceline_Line make(const Survey &survey, const Settings &settings) {
    iceline_Survey borrowed = {
        .wire = survey.wire,
        .pylons = {survey.pylons.data(), survey.pylons.size()},
        .spans = {survey.spans.data(), survey.spans.size()},
        .ground = {survey.ground.data(), survey.ground.size()},
    };
    auto result = iceline_Line_new(&borrowed, &settings);
    if (result.kind == iceline_LineOrProblem_failed) throw Refused(result.failed);
    return result.ok;
  }

  std::optional<iceline_Line> line_;
};

}  // namespace iceline
