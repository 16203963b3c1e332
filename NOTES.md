# Notes

## Open questions about the spec
None.

## Rules that must always hold
Rules 1 to 7 are about every second-order stage, low-pass or high-pass, alone or in a whole filter.

1. I can buy every part: each resistor is in a resistor table that I loaded, and each capacitor is
   in a capacitor table. Every value in those tables is considered.
2. No design's resistors, or capacitors, are further apart than my spread limit.
3. No design's Q is more sensitive to a component, or to the gain, than I allowed.
4. Every design's cutoff and Q are within my tolerance.
5. The designs come best first, by combined error, and none is listed twice.
6. No design that meets my limits is left out in favor of a worse one, or while there's room for it.
7. The cutoff, Q and sensitivities that I'm shown are those of the circuit that I'd build.
8. Each supplied table holds the standard series that it's named for.
9. A first-order stage uses only my parts, keeps my tolerance, and leaves out no better pair.
10. The stages' targets make the filter that I named, and each stage has just the list that a single
    search for its targets gives. My source drives the first stage, and no other.
11. A whole filter's figures are those of each stage's first design, and there are none if a stage
    has no design. Its gain in the passband never deviates from the ideal's by more than I'm told,
    plus 0.001 dB.
12. With a source, the cutoff, Q and whole-filter figures that I'm shown are those that I'd get from
    that source. A high-pass request with one above 0 is refused, and never answered without it.
13. With no source, or one of 0, I get the answers for a perfect source, as quickly. Programs and
    command lines that give none work unchanged, except as rules 14 and 15 require.
14. Every cutoff and Q that the caller prints for a design is the design's own, to at least five
    significant digits for the cutoff and four for Q.
15. A resistor's word that's just digits, a capital E and digits, such as 4E7 or 1E3, is a bad value.
16. I can always cancel a search. On four cores no poll takes over a second, at any tolerance, for a
    list of up to 100 designs, alone or in a whole filter. That goes for 100,000 resistors with the
    supplied capacitors, and for 1,344 with 216. No table is refused for its size.
17. The caller never panics, whatever its arguments and wherever its output goes. If it fails, its
    exit code is 1, even when its message can't be written.

## Other rules
- A figure that's exactly at its limit is allowed. The limits on spread and sensitivity may be
  infinite.
- The one tolerance applies to the cutoff's error and to Q's, each by itself.
- Sensitivities and Q's error are rounded before they're compared with their limits, to 12 decimal
  places and at most 14 digits. So a limit that needs more, such as 2/3, may refuse a design that's
  exactly at it, and a design that's over a limit by less than the rounding is allowed.
- A least spread and a whole filter's gains are rounded in the same way, so a Q of 1 needs just 4.
- In a low-pass stage R1 is never larger than R2, and in a high-pass stage C2 is never larger than
  C1. Swapping them gives the same cutoff and Q with a higher gain sensitivity, so that design isn't
  listed as well. But in a stage that's driven by a source above 0, swapping the resistors changes
  the cutoff and Q, so R1 may be the larger. Every choice of parts is then a design of its own, even
  two with the same cutoff and Q, such as 1.2k with 3k and 2.4k with 1.8k from 600 Ω.
- A source isn't a part, so the spread is that of the resistors that I buy. Q's sensitivity to R1 is
  to that resistor alone, while the source stays as it is.
- Designs with equal errors are ordered by R1, R2, C1 and then C2, smallest first. Those that differ
  only in impedance, such as 1k with 100n and 10k with 10n, are all listed.
- A first-order stage's pairs are ordered by the magnitude of their errors, and then by R and C.
  The limits on spread and sensitivity don't apply to it, even a sensitivity limit below 0.5.
- A whole filter's cutoff and frequencies run from 0.001 Hz to 1 GHz, but a stage's target may fall
  outside that range, and a single search has no such range.
- Half power is exactly half of the input's, even for a filter that ripples above 0 dB. If the gain
  crosses it more than once, the crossing that's furthest toward the stopband is given.
- Each kind of component needs at least one table. Its tables are merged, and repeats count once.
- A table that's unreadable, lists nothing or has a bad value fails the whole load. The error names
  the file, and for a bad value its line.
- A value is a whole number of milliohms up to 1 TΩ, or of femtofarads up to 1 F. Anything else is
  refused and never rounded, and so are commas, unit letters and the form 4k7.
- The caller's source is a plain number of ohms, such as 600, 0.05 or 1e6, with no prefix. One that
  isn't a whole number of milliohms is refused and never rounded.
- The caller shows a design's cutoff to two decimal places and its Q to four, and only adds more
  where rule 14 needs them: below 100 Hz, or a Q of 0.1.
- Output that was closed before the caller began, as by `>&-`, is discarded as /dev/null's would be.
  A limit on file size, as by `ulimit -f`, ends the caller by the system's usual signal.
- A table's line ends at LF, at CR LF or at a CR alone. Nothing else ends a comment, not even a form
  feed or one of Unicode's line separators.
