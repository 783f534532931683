# Ice on the Power Line

When ice drops from one span of a power line, its heavier neighbors pull the wire toward themselves.
They sink toward the ground, and the pylons between them are pulled unevenly. This library lets a
C++ program see that coming.

You give it the pylons, the wire, the ground and each hour's weather. It builds, melts and sheds the
ice, and returns the loads on the pylons, the wire's clearance above the ground and its permanent
stretch. It can also look for the worst shedding before it happens, and cut wire out of a span that
hangs too low. It keeps no files.

Its rules for judging and reporting an hour are [proved](#whats-proved), but its physics is
[only tested](#whats-only-tested). Read the [warnings](#warnings) before you rely on its answers.

## The words it uses

- A **span** is the wire between two pylons. It **sheds** when all of its ice drops.
- Most pylons carry the wire on a hinged **insulator,** which swings. An **anchor** is a pylon that
  holds the wire rigidly, so the spans on one side of it don't feel those on the other.
- A **survey** describes the pylons, the spans and the ground points whose clearance matters.
- A **balance** is the shape in which the wires and insulators rest under given ice and weather. A
  solver has to search for it, and can fail.
- A **step** passes one hour, and returns a report. A **tick** is the number of an accepted step,
  counted from 0.
- A **violation** is an unbroken run of ticks in which the wire is too low over one ground point.

## A first program

This program has two spans with 20 mm of ice. It asks what the worst shedding would do, and then
sheds span 0. Units are meters, kilograms, newtons and degrees Celsius, with rain in millimeters.

```cpp
#include <cstdio>
#include "power_line.hpp"

int main() {
  iceline::Ratings ratings = {.along = 3e3, .across = 6e3, .downward = 15e3, .swing = 45};
  iceline::Span span = {.strung_tension = 28e3, .strung_temperature = 15, .condition = {}};
  span.condition.ice = 0.02;
  iceline::Survey survey = {
      .wire = {.diameter = 0.0281, .mass = 1.628, .stiffness = 34e6, .expansion = 19e-6,
               .elastic_limit = 60e3, .hardening = 20e6, .breaking_strength = 140e3},
      // Position, height, the insulator's length and mass, and ratings. A length of 0 is an anchor.
      .pylons = {{0, 20, 0, 0, {}}, {300, 23, 3, 90, ratings}, {600, 20, 0, 0, {}}},
      .spans = {span, span},
      // Position, height and required clearance.
      .ground = {{150, 0, 8}, {450, 4, 8}},
  };
  iceline::Line line(survey);
  iceline::Weather weather = {.temperature = -2, .crosswind = 5, .rain = 0};

  iceline::Study study = line.study({weather});
  if (study.verdict == iceline::Verdict::unbalanced) return 1;  // There are no values to read.
  std::printf("Point 1 could clear only %.2f m.\n", study.clearances[1].value);

  iceline::Report report = line.step({weather}, {0});
  if (report.verdict == iceline::Verdict::unbalanced) return 1;
  std::printf("The hour was %s.\n", report.verdict == iceline::Verdict::safe ? "safe" : "unsafe");
  std::printf("Pylon 1 is pulled along the line with %.0f N.\n", report.pylons[1].force.x);

  // A violation is in the report of the step that ends it, or else comes from finish().
  for (auto violations : {report.violations, line.finish()}) {
    for (iceline::Violation found : violations) {
      std::printf("Point %d was too low in ticks %d to %d.\n", int(found.point),
                  int(found.first_tick), int(found.last_tick));
    }
  }
}
```

Save it as first.cpp in this folder, and run:

```sh
stet release iceline.stet --lib c -o out
c++ -std=c++20 -O2 -Iout -Ihosts/cpp first.cpp out/libiceline.a -pthread -o out/first
out/first
```

It prints:

```text
Point 1 could clear only 6.41 m.
The hour was unsafe.
Pylon 1 is pulled along the line with 1060 N.
Point 1 was too low in ticks 0 to 0.
```

The generated out/iceline.h describes each field. For a whole storm and thaw on five spans, build
hosts/cpp/storm.cpp in the same way.

## Read a step's report

A step takes one weather for the whole line or one for each span, and a list of spans to shed. Its
report's `spans`, `pylons` and `clearances` are from the balance at the hour's end. If any ice melts
or drops in the hour, the line is first balanced with each span's heaviest ice, in that hour's
weather. `under_lost_ice` has the same three lists for that balance, and otherwise they're empty. So
look in both for an hour's peak tension or least clearance.

A point is too low in a tick if it's too low in either balance. The step's `verdict` is the first of
these that applies to either. Treat all but the last as unsafe.

| Verdict | Meaning |
|-|-|
| `unbalanced` | A balance wasn't found. The report has the spans' conditions, but no loads or clearances. |
| `broken` | A span has reached its breaking strength, in this run or according to the survey. |
| `overloaded` | A pylon has a load above its rating. It has `is_overloaded` set, but no lasting mark. |
| `too_low` | A ground point has less than its required clearance. |
| `lifted` | An insulator is slack, or is being pulled upward. |
| `safe` | None of those applies. |

Any pylon, even an anchor, may be rated for its force `along` the line and `across` it (both in
either direction), its `downward` force, and its `swing` in degrees. Zero means unrated, and exactly
the rating is allowed.

## Study the worst shedding

A study tries many patterns of shedding in the next hour, and changes nothing. Each pattern is a
**trial,** and stays within one **section,** which is the spans from one anchor to the next. A
section's groups are each span, each two neighbors, and each run that begins with its first span.
Each group has two trials: it sheds, or the rest of its section does. One more trial sheds nothing.

A trial has the two balances of its step. It has a third in the same weather, in which its spans are
bare and every other span of the line still has its heaviest ice. That one starts from the first
balance's stretch, and affects no other. All three count alike.

| Field | Meaning |
|-|-|
| `verdict`, `trial` | The first verdict in the table above that any trial has, and a trial that has it. |
| `clearances` | Each ground point's least clearance. |
| `peak_tensions` | Each span's greatest peak tension. |
| `pylons` | Each pylon's greatest `along`, `across`, `downward` and `swing`. `is_overloaded` and `is_lifted` say whether any trial does that to it, and `lifted_by` names one that lifts it. |

Each worst value has a `value` and a `trial`, which `iceline::spans_to_shed` turns into the list for
`step`. The trial that sheds nothing is named if it's as bad, to the solver's tolerance. If any trial
is unbalanced, so is the study: it names that trial, and its lists are empty.

## Cut a low span

`line.cut(1, 0.3)` takes 0.3 m out of span 1, before the first step or between steps. On a lone span
of 300 m, 10 cm gains 0.66 m of clearance. A cut takes no tick and gives no report, and the next step
or study judges the shorter wire.

The length is measured as the wire was when strung. So cutting 0.3 m from a wire that was strung
300 m long leaves it 0.1% shorter at any tension and temperature, with 0.1% less weight and wind on
it. Its ice keeps its thickness. Cuts to one span add up, and a cut of zero changes nothing.

## Resume a run

Keep the last report's `conditions` in your asset records, and put them in the next survey's spans.
With the same settings, the new line goes on with the same ice, stretch, breaks, cuts and loads, but
counts its ticks and violations afresh.

| Field | Meaning |
|-|-|
| `ice` | The radial thickness of the span's ice. |
| `stretch` | Its permanent stretch, as a fraction of its length when new. |
| `is_broken` | Whether it has reached its breaking strength. |
| `thickest_ice` | The thickest that its ice has been since it was last bare, which says when it drops. In a survey, a value below `ice` counts as `ice`, and on a bare span it counts as zero. |
| `cut` | The total that has been cut from it. Leave the strung tension and temperature as they were before any cut. |

## Warnings

### What a `safe` step can miss

- **A step doesn't judge the start of an hour in which ice grows,** though lighter ice can be worse.
  On three spans with 30 mm of ice, a wind of 20 m/s at -2 °C swings an insulator by 18.6°, which
  overloads a pylon that's rated for 17°. With 10 mm of rain too, the hour begins in the same way,
  but the step is `safe`, with 15.9°.
- **A step doesn't judge the order in which spans shed within an hour,** so study a thaw before you
  step through it. Take seven spans with 20 mm of ice in a wind of 10 m/s, the first three at 7 °C
  and the rest at 12 °C. A step leaves them all bare and is `safe`, with 70 N along the line on
  pylon 3. A study finds 3.94 kN there if the warmer four shed first, which overloads a pylon that's
  rated for 2.5 kN.
- **Wind can raise a clearance,** in a step or a study, because it holds the wire aside for the whole
  hour, with no lull. A line that's `too_low` in a calm may be `safe` in a gale. So don't rely on the
  forecast's strongest wind, and study a calm as well.
- **An `unbalanced` hour can hide stretch or a break.** Its ice is kept, but its tension is unknown.
  The steps after it are trusted, and may still be `safe`.

### What a study can't tell you

- **Other patterns of shedding aren't tried, and could be worse,** so a `safe` study doesn't make
  every shedding safe. Nor is any other wind tried.
- **In a thaw, a study can be worse than the step with the trial that it names,** since a step has no
  third balance. If the weather drops all of the ice, that step may be `safe` where the study is
  `overloaded`. If the weather takes no ice, the third balance is the same as the second.

### Cuts and records

- **A cut that's accepted may still overload a pylon, or stretch or break the wire,** and can't be
  undone. With the wire above, 3 m from a lone span breaks it.
- **A report from before a cut doesn't have it.** If you stop before the next step, add the length to
  that span's `cut` in your records.
- **To record a new wire, clear that span's whole condition,** and give the tension and temperature
  that it was strung at, as in `survey.spans[0] = {28e3, 15, {}}`. If you leave the old wire's
  stretch, the new one hangs too slack, which can hide an overload.
- **A code for missing data that's inside the [limits](#limits) is taken as real,** such as rain of
  99.9, a height of -99 or a strung temperature of 0. Take those out first.

### The solver

- **A resumed line, or a trial, matches a running line only to the solver's tolerance,** because its
  search starts elsewhere. That's well under a newton on lines like the one above.
- **If you lower `Settings::max_iterations`, they can differ in whether they balance.** So can a line
  that's surveyed with its ice. At the default, the solver has only been seen to fail with numbers
  that no real line has, such as tensions of millions of newtons. But it isn't proved to succeed.

## Limits

Input that makes no sense throws `iceline::Refused`, which names the first item at fault, and changes
nothing. Every number has to be finite, and these have limits, whose ends are allowed.

| Input | Limit | Refused as |
|-|-|-|
| The air's temperature | -90 to 60 °C | `bad_weather` |
| Crosswind | -90 to 90 m/s | `bad_weather` |
| Rain | 0 to 400 mm | `bad_weather` |
| The height of a pylon or a ground point | -900 to 9,000 m | `bad_pylon` or `bad_ground_point` |
| A rating | 0 or more | `bad_pylon` |
| A strung temperature | -90 to 90 °C | `bad_span` |
| A span to shed or cut | It has to exist, which a cut checks first. | `no_such_span` |
| A cut's length | 0 or more | `bad_span` |
| All of a span's cuts, including those in the survey | 0 to 1% of the distance along the line between its pylons | `bad_span` |

With 1,000 spans and 30,000 ground points, a year of hours takes about 10 seconds and 8 MB. A study
of that line under ice takes about 0.1 seconds if there's an anchor every ten spans. With no inner
anchors it takes about 10 seconds, and under 15 MB. A thaw can double a study's time.

## The model

- **Spans** are exact catenaries in three dimensions. A wire lengthens with heat and with its mean
  tension, and above its elastic limit it stretches for good.
- **Insulators** swing along and across the line. They're solved together with the spans and the
  stretch. Pylons are rigid.
- **Ice** grows by Jones's simple model of freezing rain, and melts by the heat of the air. It drops
  once `Settings::shed_fraction` of its thickness has melted (0.2 by default), or when you say.
- **It leaves out** the bounce after shedding, galloping, gusts, snow and rime, heating by sun or
  current, slow creep, corners, and wind or ice on the pylons and insulators.

## What's proved

Stet's compiler proves these rules for every input. They cover what's done with each balance, and
not the physics, so they take each tension, force, swing and height as it's worked out.

### Steps

- Stretch never shrinks, or falls below what the survey gave. Each balance that a step finds leaves
  at least the stretch that its tension demands.
- A span is marked broken exactly when the survey marked it, or it has reached its breaking strength
  in a balance that a step found. The mark stays, and no safe step reports such a tension.
- A step is `unbalanced` exactly when one of its balances fails, and then has no loads or clearances.
- Any other step has a clearance for each ground point at the hour's end, and another under the
  heaviest ice exactly when ice was lost. Each is measured to the underside of the span over that
  point, with that balance's ice.
- Its verdict follows the table's order. It's `safe` exactly when no span is marked broken and, in
  both balances, each clearance is enough and no pylon is marked overloaded or lifted.
- A pylon is marked overloaded exactly when one of its reported loads isn't within its rating. No
  step is safe if the wires bear down on a hinged insulator with 1 N or less, which counts as lifted.
- Each violation is reported exactly once, with its first and last tick, and its least clearance in
  either balance. Unbalanced steps neither start nor end one.
- Ice is always finite and never negative. It never grows in a thaw, and a frost takes none unless
  you shed the span. A span that you shed ends the hour bare, and any other follows its own weather
  and your `shed_fraction`.
- Each span's heaviest ice of the hour is in one of the step's balances, with that span's own
  weather, unless the step is unbalanced.

### Studies

- A study changes nothing, and accepts just the weather that a step does. It's `unbalanced` exactly
  when one of its balances fails, and then has no worst values.
- Any other study runs both trials of every group in every section, from the ice that the hour ends
  with and from its heaviest ice. The trial's spans are bare, the section's others have that ice, and
  each has its own weather. It only skips a trial that would shed just bare spans.
- No trial that it runs shows a worse verdict, clearance, tension or load than the study gives, or an
  overload or a lift that it doesn't mark.

### Cuts, records and input

- A cut is accepted or refused exactly as the [limits](#limits) say, with a margin of a billionth for
  rounding. It adds its length to that span's total, which never shrinks, and changes nothing else.
  Every later balance is made from spans that carry those totals.
- A report's conditions are the spans' own. A line that's strung from them starts with the same ice,
  thickest ice, marks and cuts, and no less stretch.
- Input is accepted exactly when it meets the rules in sensible.stet, which include the limits, each
  span can be strung, and the hour's ice doesn't overflow. A refused step or cut changes nothing.
- No input makes this package's own code panic, short of 2^63 steps. Running out of memory still ends
  the process.

One more rule is checked on every call: the solver only gives a balance if, by its own formulas, each
wire ends within a micrometer of the clamp that holds it.

## What's only tested

- **Every tension, force, swing and height of the wire is only tested,** and so is the rule that the
  pylons carry all of the weight and wind. Random storms and cuts, on random hills and wires, are
  compared with a separate model, and simple cases with textbook formulas. That model is run on lines
  of up to 80 spans, and the total weight is checked on one of 1,000. It has the same constants, and
  **nothing has been compared with field measurements.**
- It's only tested that the solver finds a balance or soon gives up, how much ice grows or melts and
  when it drops, and that just the lifted insulators are marked.
- It's only tested that a trial shows what the whole line would, and so that a `safe` study means
  that its steps are safe, and that no thaw hides a shedding. That includes giving each trial the
  right stretch, ground points and pull from the next section, running the one that sheds nothing,
  and naming the right trial for each value. The test makes all three balances of every trial by real
  steps, on random lines of up to ten spans.
- It's only tested that a cut makes the wire shorter and lighter, and by how much, and that a line
  with no cuts hangs as it was strung.
- It's only tested that a survey with a report's conditions is accepted, and goes on with the same
  stretch and loads.
- It's only tested which spans can be strung, that weather within the limits never overflows the ice,
  and that a refused survey or hour is given the right reason.
- The C++ wrapper is only tested, by test/hosts.sh, which also runs the program above.
