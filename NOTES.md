# Notes

## Open questions about the spec
None.

## Rules that must always hold
Rules 1 to 6 are about every second-order stage, low-pass or high-pass, alone or in a whole filter.

1. I can buy every part: each resistor is in a resistor table that I loaded, and each capacitor is
   in a capacitor table. Every value in those tables is considered.
2. No design's resistors, or capacitors, are further apart than my spread limit.
3. No design's Q is more sensitive to a component, or to the gain, than I allowed.
4. Every design's cutoff and Q are within my tolerance.
5. The designs come best first, by combined error, and none is listed twice.
6. No design that meets my limits is left out in favor of a worse one, or while there's room for it.
7. A first-order stage uses only my parts, keeps my tolerance, and leaves out no better pair.
8. The cutoff, Q, sensitivities and whole-filter figures that I'm shown are those of the circuit
   that I'd build, driven from my source. With no source, or one of 0, they're those for a perfect
   source, and come as quickly either way.
9. A high-pass request with a source above 0 is refused, and never answered without it.
10. The stages' targets make the filter that I named, and each stage has just the list that a single
    search for its targets gives. My source drives the first stage, and no other.
11. A whole filter's figures are those of each stage's first design, and there are none if a stage
    has no design. Its gain in the passband never deviates from the ideal's by more than I'm told,
    plus 0.001 dB.
12. Each supplied table holds the standard series that it's named for.
13. A resistor's word that's just digits, a capital E and digits, such as 4E7 or 1E3, is a bad value.
14. I can always cancel a search. On four cores no poll takes over a second, at any tolerance, for a
    list of up to 100 designs, alone or in a whole filter. That goes for 100,000 resistors with the
    supplied capacitors, and for 1,344 with 216. No table is refused for its size.
15. Every cutoff and Q that the caller prints for a design is the design's own. The cutoff has two
    decimal places and Q has four, with more only where the cutoff needs them for five significant
    digits, or Q for four.
16. The caller never panics, whatever its arguments and wherever its output goes. If it fails, its
    exit code is 1, even when its message can't be written.

## Other rules
- Sensitivities, Q's error, a least spread and a whole filter's gains are rounded to 12 decimal
  places and at most 14 digits, before any is compared with a limit. So a Q of 1 needs a spread of
  just 4. But a limit that needs more digits, such as 2/3, may refuse a design that's exactly at it,
  and a design that's over a limit by less than the rounding is allowed.
- Different parts are different designs, and are all listed, even if they have the same cutoff and
  Q. That goes for 1k with 100n and 10k with 10n, and from 600 Ω for 1.2k with 3k and 2.4k with
  1.8k. The one exception is the swapped order that README.md rules out, which is the more sensitive
  to the gain.
- A stage's target may fall outside the range of a whole filter's cutoff, and a single search has no
  such range.
- Half power is exactly half of the input's, even for a filter that ripples above 0 dB. If the gain
  crosses it more than once, the crossing that's furthest toward the stopband is given.
- The tables for a kind of component are merged, and repeats count once.
- A value is a whole number of milliohms up to 1 TΩ, or of femtofarads up to 1 F. Anything else is
  refused and never rounded, and so are commas and unit letters.
- A table's line ends at LF, at CR LF or at a CR alone. Nothing else ends a comment, not even a form
  feed or one of Unicode's line separators.
- The caller's source is a plain number of ohms, such as 600, 0.05 or 1e6, with no prefix. One that
  isn't a whole number of milliohms is refused and never rounded.
- Output that was closed before the caller began, as by `>&-`, is discarded as /dev/null's would be.
  A limit on file size, as by `ulimit -f`, ends the caller by the system's usual signal.
