# Reviews

## 2027-01-08, of 0cd84cc (after cuts were added)
**No bug was found.** It was all tried from C++, through the wrapper:
- 1.4 million random hours with cuts and shedding, on spans of 5 to 1,200 m, slopes up to 0.7 and
  lines of up to 300 spans. Each was repeated on a resumed line, which agreed to 0.02 mm and 12 N.
  120,000 were checked against a newly written model, to 2 mm of clearance.
- 72,000 studies, against a real step for each trial. They agreed to 0.02 mm and 7 N.
- About 1 random hour in 10,000 was `unbalanced`, sometimes on only one of two lines that should
  match, even at default settings. Those that I looked into were thin wires that had broken, or that
  bore 40 mm of ice or more.
- Cuts that total exactly 1% in up to 100,000 pieces, even 5,000 km along the line. Odd lengths and
  span numbers, repeats in a list to shed, four lines in four threads, and README.md's examples.
- Size: 300,000 lines leaked nothing. A year on 1,000 spans took 13 s. A study of them took under
  0.3 s with an anchor every ten, and 15 to 28 s with none.

### For the owner to decide
These follow today's rules, but could hurt a user. The likeliest is first. Lines are as in
TICKET.md's cases, unless it says otherwise.

1. **A study of the very hour in which the ice drops finds no uneven pull.** Take seven spans with
   20 mm of ice, and inner pylons rated for 3,000 N along the line. A study at -2 °C is
   `overloaded`, with 3,347 N and 7.87 m. At 7 °C and 10 m/s it's `safe`, with 0 N and 12.0 m,
   because that weather drops every span's ice in every trial. Someone who studies the forecast thaw
   is reassured just when the danger comes. Only NOTES.md hints at this. Should the spans that a
   trial doesn't shed keep their ice?
2. **The start of an hour in which ice grows isn't judged,** though "a tick is all of its hour".
   Take three spans with 30 mm, and pylon 1 rated for a swing of 17°. An hour at -2 °C and 20 m/s is
   `overloaded` (18.6°). With 10 mm of rain too, it begins the same way, but is `safe` (15.9°).
   Likewise, two bare spans with pylons 40, 21 and 40 m high are `lifted` at -10 °C, but `safe` with
   that rain. Should the lightest ice of an hour be judged too?
3. **An accepted cut can break the wire, and can't be tried first or undone on that line.** On a
   lone span, 2.5 m is `safe` at 139 kN, of the 140 kN that breaks it, and 3 m is `broken`.
   README.md warns of this. Should such a cut be refused?
4. **A cut is in no record until the next step.** Step a lone span, cut 1 m, and resume from that
   step's report. At -20 °C the resumed line has 35 kN, where the cut wire has 85 kN. README.md
   warns of this. Should a line give its conditions on request?
5. **A point exactly at an inner anchor is measured only to the span after it.** Take two spans with
   a 20 m anchor between them, and a point there that's 11.97 m high, at -2 °C. With 30 mm of ice on
   span 1 alone it's `too_low` (7.986 m). With it on span 0 alone it's `safe` (8.016 m). The error
   is at most the ice's thickness. Should the lower side count?

Earlier tickets settled these gaps, which are still as README.md says:
- A break in an `unbalanced` hour is missed. A lone span that sheds 100 mm at -2 °C is `broken`. With
  `max_iterations` of 3, that hour is `unbalanced`, and the next is `safe`.
- Rain of 99.9 is taken as real, and leaves 41 mm of ice at -2 °C and 5 m/s.
- A study doesn't try every pattern. But on 2,773 random lines of four to six spans whose study was
  `safe`, no other pattern was unsafe, and the most that one added to a swing was about 0.2°. Those
  lines had no ratings and ample clearance.

## 2027-01-08, of 1a7c72a (a second look at the same code)
**One bug was found.** It's rare, and never gives a false `safe`. Tried from C++:
- 72,000 hours on lines that were also mirrored, and moved to negative positions and heights. They
  agreed to 0.002 mm, as did mirrored studies. Their 24,000 violations matched a count made from the
  clearances, and 318,000 trials that studies named gave the same verdict, lift or force (to 3 N)
  as real steps.
- A hunt for `unbalanced` hours, with six wires, up to 10,000 spans, spans of 0.3 to 3,000 m, cliffs,
  slack spans, weightless insulators and extreme hardening. On random lines of up to five spans,
  3 of 78 million hours were. Those led to the bug.
- Other rounding modes, floating-point traps, `-ffast-math`, sanitizers, a shared object, a fork,
  a 32 KB stack, and lines that are made, stepped and freed on different threads.
- Size: a study of 1,000 spans and 300,000 unsorted points, with an anchor every ten, took 0.8 s.
  Ten times that line took 21 s, or 145 s if every pylon is an anchor, which no real line would be.

### Bug: a resumed line can stay `unbalanced` where the old one balances, whatever `max_iterations` is
**Input.** README.md's wire and default settings, with these, and three new, bare spans strung to
22 kN at 15 °C:

    .pylons = {{0, 20, 0, 0, {}}, {700, 113, 3, 90, {}}, {710, 110, 3, 90, {}}, {720, 110, 0, 0, {}}}
    .ground = {{350, 2, 8}}

Take 11 steps at -2 °C, with no wind and 10 mm of rain, which leave 38.9 mm of ice. String a second
line from the last report's conditions. Then step both at -2 °C, with no wind or rain.

**The right answer** is the old line's: `too_low`, clearing 7.74 m, with 108 kN in span 0, and one
violation. NOTES.md's rule 10 promises the same loads. The only exception is for "few iterations",
or in README.md's words, "if you lower `max_iterations`".

**What it did.** The resumed line was `unbalanced` for all of 1,000 such hours, and so was its study.
It gave no loads or clearances, and no violation. It's the same with `max_iterations` of 1,000,000.
Yet it balances at -3 °C or 0 °C.

Every case that I looked at has a long span beside two short ones. About 1 in 20,000 random iced
surveys of that shape fail their first step. Some fail over a wide range, with no stretch at all.
Put those pylons at 0, 750, 775 and 795 m, with heights of 20, 253, 250 and 251 m, and string them to
10 kN. Surveyed with 25 mm of ice, a calm hour is `unbalanced` at each degree from -20 to 0 °C. If that
ice grows on the line by 1 mm an hour, at -2 °C, every hour balances, and the last has 46.5 kN.

### For the owner to decide
These follow today's rules, but could hurt a user. The likeliest is first. Lines are as in
TICKET.md's cases, unless it says otherwise.

1. **Wind can turn `too_low` into `safe`,** because it holds the wire aside for the whole hour. A
   study of seven spans with 20 mm of ice, at -2 °C, is `too_low` in a calm (7.87 m), but `safe` at
   15 m/s (8.09 m). So studying the forecast's strongest wind isn't the cautious choice. A windy
   step can also split a violation in two. Should a lull be judged too, or README.md warn of this?
2. **A step misses the uneven pull when spans shed at different times in one hour.** Take those
   seven spans, with inner pylons rated for 2,500 N along the line, at 10 m/s. With spans 0 to 2 at
   6 °C and the rest at 12 °C, the step is `overloaded`, with 2,875 N on pylon 3. With 7 °C in place
   of 6 it's `safe`, with 70 N, though at the library's rates of melting the two groups drop 24
   minutes apart. Should the order of shedding within an hour count?
3. **Replacing a wire as README.md says keeps the old wire's stretch.** It says to clear `is_broken`
   and `cut`, but not `stretch`. Break a lone span by shedding 50 mm at -2 °C and 45 m/s, and resume
   so, with an anchor rated for 30 kN along the line. At -20 °C it's `safe` with 15 kN, where a new
   wire is `overloaded` with 35 kN. Should README.md say to clear the whole condition?
4. **A survey takes codes for missing data as real.** A lone span that needs 14 m is `too_low`
   (13.57 m). It's `safe` with a ground height of -9999, or a strung temperature of 99.9 (16.59 m).
   README.md only warns of codes in the weather. Should surveys have limits too?
5. **No rating can limit an upward pull on an anchor.** Take two spans, with anchors 100, 20 and
   100 m high, and the middle one rated for 3 kN of each force. At -20 °C it's pulled up with 14 kN,
   and the step is `safe`. Should there be an upward rating?
6. **A low wire that was found is dropped if the hour's second balance fails.** A lone span that needs
   12 m sheds 25 mm at -2 °C, with `max_iterations` of 5. The first balance's stretch is kept, but
   its 11.03 m is in no report or violation. The hour is `unbalanced`. Should it start a violation?
