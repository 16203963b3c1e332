# Reviews

## 2027-01-07, at 7df8b88
I found no wrong answer from the library, and two small bugs in the Rust caller.

### Bugs
1. **The caller shows a low cutoff wrongly, even as 0 Hz.**
   - Input: r.txt holds `6.8M 10M`, and c.txt holds `3.3u 6.8u`. Run
     `find-values r.txt c.txt 0.004 0.7071 0.02 10 0.5`.
   - Right answer: 6.8M, 10M, 6.8u, 3.3u at 0.004074 Hz, as the library returns. Rule 7 of NOTES.md
     says that the cutoff shown is the circuit's, and README.md allows filters down to 0.001 Hz.
   - What it did: it printed those parts with a cutoff of `0.00`. So does `butterworth:2` in place of
     Q, though that stage's target and the half-power frequency get seven digits.
   - The supplied tables show it too. With E96, E12 and `0.345 0.7071 0.01 10 0.5`, the first design
     is at 0.34495 Hz. It's shown as `0.34`, which is outside the 1% tolerance, beside an error of
     0.064%.
2. **The caller panics if a table's name isn't UTF-8.** This one is rare, and loses nothing.
   - Input: copy tables/resistors-e24.txt to the Latin-1 name `$'widerst\xe4nde.txt'`, as an old
     archive might unpack it. Run
     `find-values $'widerst\xe4nde.txt' tables/capacitors-e12.txt 1000 0.7071 0.01 10 0.5`.
   - Right answer: the designs, or a message that names the file and exit code 1, as for any other
     table that it can't use.
   - What it did: it panicked with ``called `Result::unwrap()` on an `Err` value``, and exited with 101.

### For the owner to decide
Each of these follows README.md or NOTES.md, but could hurt a user.
- **Even a tiny source can put a much more sensitive design first.** From E96 and E12 at 1000 Hz and
  Q 0.7071, the first design is 3.4k, 19.1k, 39n, 10n, with a gain sensitivity of 0.589. With
  `--source 0.05`, its resistors are swapped and that's 3.311, for the same printed cutoff, Q and
  error. Four of the five rows are then one filter, and a whole filter's figures use the sensitive
  one. A gain limit avoids it, but there's none by default.
- **A sensitivity limit below 0.5 gives an empty list, and no reason.** At 0.49 the caller says "No
  design meets those limits", as if other tables might help.
- **Every number in a table is a part.** A stock list with counts, such as `10k 25`, loads a 25 Ω
  resistor as well, and `4 700` loads 4 Ω and 700 Ω, with no warning.
- **A request that nothing meets can take minutes.** On 1,344 resistors and 216 capacitors, with a
  gain limit of 0, no spread limit and a 600 Ω source, it took 25 s at 50%. At a tolerance of 1, which
  is a likely slip for 1%, it took 220 s, and held the polling thread for up to 2.8 s at a time.

### What I tried
- 2,500 single searches on small random tables with many ties, against trying every combination in
  50-digit arithmetic. They covered both responses, sources up to 1 MΩ, limits exactly at a design's
  figures, and counts from 1 to the largest. Three lists differed, each only in the order of designs
  whose errors are within the stated rounding of 1e-12.
- 1,200 whole filters of random family and order, a third of them from parts across the whole allowed
  range. The 934 that had figures agreed with the parts' impedances and the families' polynomials,
  in gains, half power and deviation. The ticket's cases 4 to 6 came out right in the caller.
- Tables with byte-order marks, other encodings, odd spaces, huge exponents, 100,000 digits in a
  word and 2 million values. Also a folder, a pipe, an empty file, one file twice and swapped tables.
- 300 searches in progress at once, moved between threads and with a third of them dropped, and 32
  threads on one catalog. The answers didn't change, and 15,000 loads and dropped searches leaked
  no memory.
- Times on the supplied and the large tables, changing the source, response, tolerance and count one
  at a time. They were in line with README.md's.
- Odd numbers and misplaced options in the caller.
- Each thing that README.md calls proved, against its claims. None says more than is proved.
