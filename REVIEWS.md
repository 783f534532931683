# Reviews

## 2027-01-08, of 0cd84cc (after cuts were added)
**No bug was found.** It was all tried from C++, through the wrapper:
- 1.4 million random hours with cuts and shedding, on spans of 5 to 1,200 m, slopes up to 0.7 and
  lines of up to 300 spans. Each was repeated on a resumed line, which agreed to 0.02 mm and 12 N.
  120,000 were checked against a newly written model, to 2 mm of clearance.
- 72,000 studies, against a real step for each trial. They agreed to 0.02 mm and 7 N.
- About 1 random hour in 10,000 was `unbalanced`, sometimes on only one of two lines that should
  match, even at default settings. Those that I looked into were thin wires that had broken, or that
  bore 40 mm of ice or more.
- Cuts that total exactly 1% in up to 100,000 pieces, even 5,000 km along the line. Odd lengths and
  span numbers, repeats in a list to shed, four lines in four threads, and README.md's examples.
- Size: 300,000 lines leaked nothing. A year on 1,000 spans took 13 s. A study of them took under
  0.3 s with an anchor every ten, and 15 to 28 s with none.

### For the owner to decide
These follow today's rules, but could hurt a user. The likeliest is first. Lines are as in
TICKET.md's cases, unless it says otherwise.

1. **A study of the very hour in which the ice drops finds no uneven pull.** Take seven spans with
   20 mm of ice, and inner pylons rated for 3,000 N along the line. A study at -2 °C is
   `overloaded`, with 3,347 N and 7.87 m. At 7 °C and 10 m/s it's `safe`, with 0 N and 12.0 m,
   because that weather drops every span's ice in every trial. Someone who studies the forecast thaw
   is reassured just when the danger comes. Only NOTES.md hints at this. Should the spans that a
   trial doesn't shed keep their ice?
2. **The start of an hour in which ice grows isn't judged,** though "a tick is all of its hour".
   Take three spans with 30 mm, and pylon 1 rated for a swing of 17°. An hour at -2 °C and 20 m/s is
   `overloaded` (18.6°). With 10 mm of rain too, it begins the same way, but is `safe` (15.9°).
   Likewise, two bare spans with pylons 40, 21 and 40 m high are `lifted` at -10 °C, but `safe` with
   that rain. Should the lightest ice of an hour be judged too?
3. **An accepted cut can break the wire, and can't be tried first or undone on that line.** On a
   lone span, 2.5 m is `safe` at 139 kN, of the 140 kN that breaks it, and 3 m is `broken`.
   README.md warns of this. Should such a cut be refused?
4. **A cut is in no record until the next step.** Step a lone span, cut 1 m, and resume from that
   step's report. At -20 °C the resumed line has 35 kN, where the cut wire has 85 kN. README.md
   warns of this. Should a line give its conditions on request?
5. **A point exactly at an inner anchor is measured only to the span after it.** Take two spans with
   a 20 m anchor between them, and a point there that's 11.97 m high, at -2 °C. With 30 mm of ice on
   span 1 alone it's `too_low` (7.986 m). With it on span 0 alone it's `safe` (8.016 m). The error
   is at most the ice's thickness. Should the lower side count?

Earlier tickets settled these gaps, which are still as README.md says:
- A break in an `unbalanced` hour is missed. A lone span that sheds 100 mm at -2 °C is `broken`. With
  `max_iterations` of 3, that hour is `unbalanced`, and the next is `safe`.
- Rain of 99.9 is taken as real, and leaves 41 mm of ice at -2 °C and 5 m/s.
- A study doesn't try every pattern. But on 2,773 random lines of four to six spans whose study was
  `safe`, no other pattern was unsafe, and the most that one added to a swing was about 0.2°. Those
  lines had no ratings and ample clearance.
