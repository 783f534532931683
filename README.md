# Ice on the Power Line

A library for C++ that loads a row of hanging spans with ice and wind, an hour at a time. You give
it pylons, a wire, ground heights and weather. It builds, melts and sheds the ice, rebalances the
spans and their hinged insulators, and returns pylon loads, ground clearances and permanent stretch.
It can also look for the worst shedding before it happens, and cut wire out of a span that hangs too
low. It keeps no files.

## Build it and run the demo

    stet release iceline.stet --lib c -o out
    c++ -std=c++20 -O2 -Iout hosts/cpp/storm.cpp out/libiceline.a -pthread -o out/storm
    out/storm

The demo ices five spans, warns of their worst shedding, and then thaws the middle one. When that
sheds, its neighbors pull the wire toward themselves, and sink. This is part of what it prints:

    hour  ice (mm) by span  uneven pull      swing   clearance
       8   24 24 24 24 24          0 N    4.4 deg      8.39 m  safe
       9   28 28 28 28 28          0 N    4.2 deg      7.71 m  TOO LOW
          Worst shedding before the thaw: OVERLOADED (shedding 0, 1, 2)
            At 450 m the wire could sink to 2.21 m (shedding 0, 2, 3, 4)
            Pylon 3, rated for 5000 N, could be pulled with 5995 N (shedding 0, 1, 2)
      12   28 28  0 28 28       1392 N    6.8 deg      6.83 m  TOO LOW (7.45 m under lost ice)
      17    0  0  0  0  0          0 N    0.9 deg     10.08 m  TOO LOW (7.26 m under lost ice)
      18    0  0  0  0  0          0 N    0.9 deg     10.08 m  safe
    At 450 m the wire was too low from hour 9 to hour 17, down to 6.81 m.

## Call it

Include hosts/cpp/power_line.hpp, and build as above with `-Ihosts/cpp`. out/iceline.h describes
each field. Units are meters, kilograms, newtons and degrees Celsius, with rain in millimeters.

```cpp
#include <cstdio>
#include "power_line.hpp"

int main() {
  iceline::Ratings ratings = {.along = 3e3, .across = 6e3, .downward = 15e3, .swing = 45};
  iceline::Survey survey = {
      .wire = {.diameter = 0.0281, .mass = 1.628, .stiffness = 34e6, .expansion = 19e-6,
               .elastic_limit = 60e3, .hardening = 20e6, .breaking_strength = 140e3},
      // Position, height, the insulator's length and mass, and ratings. A length of 0 is an anchor.
      .pylons = {{0, 20, 0, 0, {}}, {300, 23, 3, 90, ratings}, {600, 20, 0, 0, {}}},
      // Tension and temperature as strung, and today's ice, stretch, break, thickest ice and cut.
      .spans = {{28e3, 15, {0.02, 0, false, 0.02, 0}}, {28e3, 15, {0.02, 0, false, 0.02, 0}}},
      // Position, height and required clearance.
      .ground = {{150, 0, 8}, {450, 4, 8}},
  };
  iceline::Line line(survey);  // Throws iceline::Refused if the survey makes no sense.

  // One hour of frost, in which span 0 sheds its ice.
  iceline::Report report = line.step({{.temperature = -2, .crosswind = 5, .rain = 0}}, {0});
  if (report.verdict == iceline::Verdict::unbalanced) return 1;  // There are no loads to read.
  std::printf("Uneven pull: %.0f N\n", report.pylons[1].force.x);
  for (iceline::SpanLoad span : report.under_lost_ice.spans) {
    std::printf("Tension before the shedding: %.0f N\n", span.peak_tension);
  }

  // A violation is in the report of the step that ends it, or else comes from finish().
  for (auto violations : {report.violations, line.finish()}) {
    for (iceline::Violation found : violations) {
      std::printf("Point %d was too low in ticks %d to %d\n", int(found.point),
                  int(found.first_tick), int(found.last_tick));
    }
  }
}
```

A tick is all of its hour. A report's `spans`, `pylons` and `clearances` are those at the hour's
end. If any ice melts or drops in the hour, the line is first balanced with each span's heaviest
ice, in that hour's weather, and `under_lost_ice` has the same three lists for that balance.
Otherwise they're empty. So look in both for an hour's peak tension or least clearance.

A point is too low in a tick if it's too low in either balance. A step's verdict is the first of
these that applies to either. Treat all but the last as unsafe.

| Verdict | Meaning |
|-|-|
| `unbalanced` | A balance wasn't found. The report has conditions, but no loads or clearances from either. |
| `broken` | A span has reached its breaking strength, in this run or according to the survey. |
| `overloaded` | A pylon has a load above its rating. Its loads have `is_overloaded` set. |
| `too_low` | A ground point has less than its required clearance. |
| `lifted` | An insulator is slack, or is being pulled upward. |
| `safe` | None of those. |

**Wind can raise a clearance,** in a step or a study, because it holds the wire aside for the whole
hour. A line that's `too_low` in a calm may be `safe` in a gale, and an hour's one wind can't tell of
a lull. So don't rely on the forecast's strongest wind, and **study a calm as well.**

Any pylon, even an anchor, may be rated for its force `along` the line and `across` it (both in
either direction), its `downward` force, and its `swing` in degrees. Zero means unrated, and exactly
the rating is allowed. A rating that's negative or not finite is refused as a `bad_pylon`. An
overload leaves no lasting mark.

The steps after an `unbalanced` one are trusted. That hour's ice is kept, but its tension is
unknown, so **any stretch or break that it caused may be missed,** and a later step may still be
`safe`.

To resume a run, keep the last report's `conditions` in your asset records, and put them in the next
survey's spans. With the same settings, the new line goes on with the same ice, stretch, breaks, cuts
and loads, but counts its ticks and violations afresh. A condition holds:

| Field | Meaning |
|-|-|
| `ice` | The radial thickness of the span's ice. |
| `stretch` | Its permanent stretch, as a fraction of its length when new. |
| `is_broken` | Whether this span has reached its breaking strength. |
| `thickest_ice` | The thickest that its ice has been since it was last bare, which says when it drops. In a survey, a value below `ice` counts as `ice`, and on a bare span it counts as zero. |
| `cut` | The total that has been cut from its wire. Leave the span's strung tension and temperature as they were before any cut. In a survey, a total that [cuts](#cut-a-low-span) couldn't reach is refused as a `bad_span`. |

**To record a new wire, clear that span's whole condition,** and give the tension and temperature
that the new wire was strung at, as in `survey.spans[0] = {28e3, 15, {}}`. A survey's stretch is
taken as given. If you leave the old wire's, the new one hangs too slack, which can hide an overload.

The records don't hold the point that the solver starts from. So a resumed line's numbers are the
same only to the solver's tolerance, which comes to well under a newton on lines like the demo's.
A line that's resumed, or surveyed with its ice, **can still be `unbalanced` where a running one
balances** if you lower `max_iterations`. At the default, the solver has only been seen to fail
with numbers that no real line has, such as tensions of millions of newtons. But it isn't proved that
it always finds a balance.

A step is refused as `bad_weather`, naming the first item at fault, unless each item has a
temperature from -90 to 60 °C, a crosswind from -90 to 90 m/s, and rain from 0 to 400 mm. A survey is
refused as a `bad_pylon`, `bad_span` or `bad_ground_point`, naming it, unless each pylon and ground
point has a height from -900 to 9,000 m, and each strung temperature is from -90 to 90 °C. The ends
are allowed. **A code for missing data that's inside these limits is still taken as real,** such as
rain of 99.9, a height of -99 or a strung temperature of 0, so take those out first.

## Study the worst shedding

A study tries many patterns of shedding, and changes nothing. Each trial has both balances of the
next step, with your weather and one list of spans to shed. It has a third in the same weather, in
which those spans are bare and every other span of the line still has its heaviest ice of the hour.
That one starts from the first balance's stretch, and affects no other. All three count alike. The
weather is accepted or refused as a step's is. This could go before the step above:

```cpp
iceline::Study study = line.study({{.temperature = -2, .crosswind = 5, .rain = 0}});
if (study.verdict == iceline::Verdict::unbalanced) return 1;  // There are no worst values to read.
iceline::Worst least = study.clearances[1];
std::printf("Point 1 could clear only %.2f m, if these spans shed:", least.value);
for (int64_t span : iceline::spans_to_shed(least.trial)) std::printf(" %d", int(span));
std::printf("\nPylon 1 could be pulled with %.0f N\n", study.pylons[1].along.value);
```

A section is the spans from one anchor to the next. Its groups are each span, each two neighbors,
and each run that begins with its first span. Each group has two trials: it sheds, or the rest of
its section does. Other sections aren't told to shed, and one more trial sheds nothing. **Other
patterns aren't tried, and could be worse,** so a `safe` study doesn't make every shedding safe. Nor
is any other wind tried, so study a calm too, where the wire may hang lower.

| Field | Meaning |
|-|-|
| `verdict`, `trial` | The first verdict in the table above that any trial has, and a trial that has it. |
| `clearances` | Each ground point's least clearance. |
| `peak_tensions` | Each span's greatest peak tension. |
| `pylons` | Each pylon's greatest `along`, `across`, `downward` and `swing`. `is_overloaded` and `is_lifted` say whether any trial does that to it, and `lifted_by` names one that lifts it. |

Each worst value has a `value` and a `trial`, which `spans_to_shed` turns into the list for `step`.
The trial that sheds nothing is named if it's as bad. If any trial is unbalanced, so is the study:
it names that trial, and its lists are empty. Like a resumed line, a trial's first two balances
match its step only to the solver's tolerance, and ties are judged to that tolerance.

**In a thaw, a study can be worse than the step with the trial that it names,** since a step has no
third balance. If the weather drops all of the ice, that step may be `safe` where the study is
`overloaded`. If the weather takes no ice, the third balance is the same as the second.

With 1,000 iced spans and 30,000 ground points, a study takes about 0.1 seconds if there's an anchor
every ten spans. With no inner anchors it takes about 10 seconds, and under 15 MB. A thaw can
double those times.

## Cut a low span

Give a span's number and a length, before the first step or between steps. On a lone span of 300 m,
10 cm gains 0.66 m of clearance. In the first example, this could go before `finish()`:

```cpp
line.cut(1, 0.3);  // Takes 0.3 m out of span 1, or throws iceline::Refused.
iceline::Report raised = line.step({{.temperature = -2, .crosswind = 5, .rain = 0}});
if (raised.verdict == iceline::Verdict::unbalanced) return 1;
std::printf("Point 1 went from %.2f m to %.2f m\n", report.clearances[1], raised.clearances[1]);
```

The length is measured as the wire was when strung. So cutting 0.3 m from a wire that was strung
300 m long leaves it 0.1% shorter at any tension and temperature, with 0.1% less weight and wind on
it. Its ice keeps its thickness. Cuts to one span add up, and a cut of zero changes nothing.

A cut takes no tick, and gives no report. The next step or study balances the shorter wire, and
judges it as ever. **A cut that's accepted may still overload a pylon, or stretch or break the
wire.** With the wire above, 3 m from a lone span breaks it.

A span that doesn't exist is refused as `no_such_span`, and that's checked first. A cut is refused
as a `bad_span` if its length is negative or not finite, or if it would bring that span's total
above 1% of the distance along the line between its pylons. Exactly 1% is allowed. A refused cut
changes nothing.

Each later report has the total in its `conditions`, so a resumed line keeps its cuts, and they
count toward its limit. **A report from before a cut doesn't have it.** If you stop before the next
step, add the length to that span's `cut` in your records.

## The model

- **Spans** are exact catenaries in three dimensions. A wire lengthens with heat and with its mean
  tension, and above its elastic limit it stretches for good.
- **Insulators** swing along and across the line. They're solved together with the spans and the
  stretch. Pylons are rigid.
- **Ice** grows by Jones's simple model of freezing rain, and melts by the heat of the air. It drops
  once `Settings::shed_fraction` of its thickness has melted (0.2 by default), or when you say.
- **Left out:** the bounce after shedding, galloping, gusts, snow and rime, heating by sun or
  current, slow creep, corners, and wind or ice on the pylons and insulators.

A year of hours on 1,000 spans with 30,000 ground points takes about 10 seconds and 8 MB.

## What's proved

The proofs cover what's done with each balance, and not the physics. **Every tension, force, swing
and height of the wire is only tested,** so each rule below takes those numbers as they're worked
out.

Steps:

- **Stretch** never shrinks from one report to the next, or below what the survey gave. Each balance
  that a step finds leaves at least the stretch that its tension demands.
- **A span is marked broken** exactly when the survey marked it, or it has reached its breaking
  strength in a balance that a step found. The mark stays, and no safe step reports such a tension.
- **A step is `unbalanced`** exactly when the solver fails to find one of its balances. It's then
  never `safe`, and has no loads or clearances from either balance.
- **Every other step has a clearance for each ground point** at the hour's end. It has another under
  the heaviest ice exactly when ice was lost. Each is measured from that point to the underside of
  the span over it, with that balance's ice.
- **Its verdict** follows the table's order. So it's `safe` exactly when no span is marked broken
  and, in both balances, each clearance is enough and no pylon is marked overloaded or lifted.
- **A pylon is marked overloaded** exactly when one of its reported loads isn't within its rating.
- **No step is safe with a lifted insulator,** which is a hinged one that the wires bear down on
  with 1 N or less. That just those pylons are marked lifted is only tested.
- **Each continuous violation** is reported exactly once, by a step or by `finish()`, with its first
  and last tick, and its least clearance in either balance. Unbalanced steps neither start nor end
  one.
- **Ice** is always finite and never negative. It never grows in a thaw, and a frost takes none
  unless you shed the span. A span that you shed ends the hour bare, and any other follows its own
  weather and your `shed_fraction`. How much grows or melts, and when it drops, is only tested.
- **The most ice that each span has in an hour** is in one of that step's balances, with that span's
  own weather, unless the step is unbalanced.

Studies:

- **A study changes nothing,** and accepts just the weather that a step does. It's `unbalanced`
  exactly when one of its balances fails, and then has no worst values.
- **Any other study** runs both trials of every group in every section, from the ice that the hour
  ends with, and from its heaviest ice. The trial's spans are bare, the section's others have that
  ice, and each has its own weather. It only skips a trial where that would shed just bare spans. No
  trial that it runs shows a worse verdict, clearance, tension or load than the study gives, or an
  overload or a lift that it doesn't mark.
- It's **only tested that a trial shows what the whole line would,** and so that a `safe` study means
  that its steps are safe, and that no thaw hides a shedding. That includes giving each trial the
  right stretch, ground points and pull from the next section, running the one that sheds nothing,
  and naming the right trial for each value. The test makes all three balances of every trial by real
  steps, on random lines of up to ten spans.

Cuts, records and input:

- **A cut** is accepted or refused exactly as [described above](#cut-a-low-span), with a margin of a
  billionth of the limit for rounding. It adds its length to that span's total, which never shrinks,
  and changes nothing else. A refused cut changes nothing.
- **Every later balance** of a step or a study is made from spans that carry those totals. It's
  **only tested that this makes the wire shorter and lighter,** and by how much, and that a line with
  no cuts hangs as it was strung.
- **A report's conditions** are the spans' own ice, thickest ice, stretch, marks and cuts. A line
  that's strung from them starts with the same ice, thickest ice, marks and cuts, and no less
  stretch. It's only tested that such a survey is accepted, and that the line goes on with the same
  stretch and loads.
- **Input** is accepted exactly when it meets the rules in sensible.stet (such as the limits on
  weather, heights and strung temperatures), each span can be strung, and the hour's ice doesn't
  overflow. A refused step changes nothing. It's only tested which spans can be strung, that weather
  within the limits never overflows the ice, and that a refused survey or hour is given the right
  reason.
- **No input** makes this package's own code panic, short of 2^63 steps. Running out of memory still
  ends the process.

**Checked on every step:** the solver only gives a balance if, by its own formulas, each wire ends
within a micrometer of its clamp.

**Only tested:** that the numbers are right, and so that the pylons carry all of the weight and
wind. Random storms and cuts, on random hills and wires, are compared with a separate model for
their ice, loads, sag, swing, stretch and clearances, and simple cases with textbook formulas. That
model has the same constants, and nothing has been compared with field measurements. It's run on
lines of up to 80 spans, and the total weight is checked on one of 1,000. Also only tested are that
the solver finds a balance or soon gives up, and the C++ wrapper, which test/hosts.sh builds and runs.
