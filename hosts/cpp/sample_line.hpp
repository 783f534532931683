// A line for the demo and the tests.
#pragma once

#include <cmath>

#include "power_line.hpp"

// Close to "Drake", a common wire of aluminum around a steel core.
inline constexpr iceline::Wire drake = {
    .diameter = 0.0281,
    .mass = 1.628,
    .stiffness = 34e6,
    .expansion = 19e-6,
    .elastic_limit = 60e3,
    .hardening = 20e6,
    .breaking_strength = 140e3,
};

// Spans of 300 m on flat ground, with every clamp 20 m up, and a ground point under each midspan.
inline iceline::Survey flat_line(int span_count) {
  iceline::Survey survey;
  survey.wire = drake;
  for (int i = 0; i <= span_count; i++) {
    double length = i == 0 || i == span_count ? 0 : 3;
    survey.pylons.push_back({.position = 300.0 * i,
                             .height = 20 + length,
                             .insulator_length = length,
                             .insulator_mass = 30 * length,
                             .ratings = {}});
  }
  for (int i = 0; i < span_count; i++) {
    survey.spans.push_back({.strung_tension = 28e3, .strung_temperature = 15, .condition = {}});
    survey.ground.push_back({.position = 300.0 * i + 150, .height = 0, .required_clearance = 8});
  }
  return survey;
}

inline double hills(double position) { return 60 * std::sin(position / 900) + 8 * std::sin(position / 170); }

// The same line over hills, with a ground point every 10 m.
inline iceline::Survey hilly_line(int span_count) {
  iceline::Survey survey = flat_line(span_count);
  for (iceline::Pylon &pylon : survey.pylons) pylon.height += hills(pylon.position);
  survey.ground.clear();
  for (int meters = 0; meters < 300 * span_count; meters += 10) {
    survey.ground.push_back({.position = double(meters), .height = hills(meters), .required_clearance = 8});
  }
  return survey;
}
