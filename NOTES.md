# Notes

## Open questions about the spec
- **Is "gain sensitivity" the same limit as "sensitivity of Q to any one component"?** The spec's
  first sentence names one and its rules name the other. In filter design they differ: the first is
  Q's sensitivity to the amplifier's gain, which is 2Q² with equal resistors. So a request has a
  limit for each, and the one on gain may be left out.
- **Did the owner expect the limit on component sensitivity to choose among designs?** It can't. At
  unity gain, Q's sensitivity is always +0.5 to C1 and -0.5 to C2, and less to either resistor. The
  limit is enforced as written, so one below 0.5 rejects every design, and any other rejects none.
- **Which response?** The spec doesn't say, and lists no input that would choose. This is low-pass.
- **Which "cutoff"?** This is the natural frequency, which filter tables list beside Q. It's the
  -3 dB point only when Q is 0.707.
- **How are the errors combined?** Each is relative to its target, the one tolerance applies to each
  by itself, and the combined error is the sum of their magnitudes.
- **Must a wide tolerance be quick on very large tables?** The spec sets no time. The search skips
  resistors by the cutoff alone, so a request that nothing meets can take a minute (README.md has
  the times). Skipping by Q, spread and gain too would cut that, but needs more proofs.

## Rules that must always hold
1. I can buy every part: each resistor is in a resistor table that I loaded, and each capacitor is
   in a capacitor table. Every value in those tables is considered.
2. No design's resistors, or capacitors, are further apart than my spread limit.
3. No design's Q is more sensitive to a component, or to the gain, than I allowed.
4. Every design's cutoff and Q are within my tolerance.
5. The designs come best first, by combined error, and none is listed twice.
6. No design that meets my limits is left out in favor of a worse one, or while there's room for it.
7. The cutoff, Q and sensitivities that I'm shown are those of the circuit that I'd build.
8. Each supplied table holds the standard series that it's named for.

## Other rules
- A figure that's exactly at its limit is allowed. The limits on spread and sensitivity may be
  infinite.
- Sensitivities and Q's error are rounded before they're compared with their limits, to 12 decimal
  places and at most 14 digits. So a limit that needs more, such as 2/3, may refuse a design that's
  exactly at it, and a design that's over a limit by less than the rounding is allowed.
- R1 is never larger than R2. Swapping them gives the same cutoff and Q with a higher gain
  sensitivity, so that design isn't listed as well.
- Designs with equal errors are ordered by R1, R2, C1 and then C2, smallest first. Those that differ
  only in impedance, such as 1k with 100n and 10k with 10n, are all listed.
- Each kind of component needs at least one table. Its tables are merged, and repeats count once.
- A table that's unreadable, lists nothing or has a bad value fails the whole load. The error names
  the file, and for a bad value its line.
- A value is a whole number of milliohms up to 1 TΩ, or of femtofarads up to 1 F. Anything else is
  refused and never rounded, and so are commas, unit letters and the form 4k7.
- A table's line ends at LF, at CR LF or at a CR alone. Nothing else ends a comment, not even a form
  feed or one of Unicode's line separators.
