# Reviews

## 2027-01-07, at 7df8b88
I found no wrong answer from the library, and two small bugs in the Rust caller.

### Bugs
1. **The caller shows a low cutoff wrongly, even as 0 Hz.**
   - Input: r.txt holds `6.8M 10M`, and c.txt holds `3.3u 6.8u`. Run
     `find-values r.txt c.txt 0.004 0.7071 0.02 10 0.5`.
   - Right answer: 6.8M, 10M, 6.8u, 3.3u at 0.004074 Hz, as the library returns. Rule 7 of NOTES.md
     says that the cutoff shown is the circuit's, and README.md allows filters down to 0.001 Hz.
   - What it did: it printed those parts with a cutoff of `0.00`. So does `butterworth:2` in place of
     Q, though that stage's target and the half-power frequency get seven digits.
   - The supplied tables show it too. With E96, E12 and `0.345 0.7071 0.01 10 0.5`, the first design
     is at 0.34495 Hz. It's shown as `0.34`, which is outside the 1% tolerance, beside an error of
     0.064%.
2. **The caller panics if a table's name isn't UTF-8.** This one is rare, and loses nothing.
   - Input: copy tables/resistors-e24.txt to the Latin-1 name `$'widerst\xe4nde.txt'`, as an old
     archive might unpack it. Run
     `find-values $'widerst\xe4nde.txt' tables/capacitors-e12.txt 1000 0.7071 0.01 10 0.5`.
   - Right answer: the designs, or a message that names the file and exit code 1, as for any other
     table that it can't use.
   - What it did: it panicked with ``called `Result::unwrap()` on an `Err` value``, and exited with 101.

### For the owner to decide
Each of these follows README.md or NOTES.md, but could hurt a user.
- **Even a tiny source can put a much more sensitive design first.** From E96 and E12 at 1000 Hz and
  Q 0.7071, the first design is 3.4k, 19.1k, 39n, 10n, with a gain sensitivity of 0.589. With
  `--source 0.05`, its resistors are swapped and that's 3.311, for the same printed cutoff, Q and
  error. Four of the five rows are then one filter, and a whole filter's figures use the sensitive
  one. A gain limit avoids it, but there's none by default.
- **A sensitivity limit below 0.5 gives an empty list, and no reason.** At 0.49 the caller says "No
  design meets those limits", as if other tables might help.
- **Every number in a table is a part.** A stock list with counts, such as `10k 25`, loads a 25 Ω
  resistor as well, and `4 700` loads 4 Ω and 700 Ω, with no warning.
- **A request that nothing meets can take minutes.** On 1,344 resistors and 216 capacitors, with a
  gain limit of 0, no spread limit and a 600 Ω source, it took 25 s at 50%. At a tolerance of 1, which
  is a likely slip for 1%, it took 220 s, and held the polling thread for up to 2.8 s at a time.

### What I tried
- 2,500 single searches on small random tables with many ties, against trying every combination in
  50-digit arithmetic. They covered both responses, sources up to 1 MΩ, limits exactly at a design's
  figures, and counts from 1 to the largest. Three lists differed, each only in the order of designs
  whose errors are within the stated rounding of 1e-12.
- 1,200 whole filters of random family and order, a third of them from parts across the whole allowed
  range. The 934 that had figures agreed with the parts' impedances and the families' polynomials,
  in gains, half power and deviation. The ticket's cases 4 to 6 came out right in the caller.
- Tables with byte-order marks, other encodings, odd spaces, huge exponents, 100,000 digits in a
  word and 2 million values. Also a folder, a pipe, an empty file, one file twice and swapped tables.
- 300 searches in progress at once, moved between threads and with a third of them dropped, and 32
  threads on one catalog. The answers didn't change, and 15,000 loads and dropped searches leaked
  no memory.
- Times on the supplied and the large tables, changing the source, response, tolerance and count one
  at a time. They were in line with README.md's.
- Odd numbers and misplaced options in the caller.
- Each thing that README.md calls proved, against its claims. None says more than is proved.

## 2027-01-07, second review, at 485cd5e
This one looked where the first didn't. I found no wrong answer from the library, and one more small
bug in the Rust caller. The program hasn't changed, so the first review's findings are still open.

### Bugs
1. **The caller panics if its output can't be written, as on a full disk.** This one is rare, and
   the failure isn't hidden.
   - Input: `find-values tables/resistors-e96.txt tables/capacitors-e12.txt 1000 0.7071 0.01 10 0.5
     >/dev/full`.
   - Right answer: a one-line message and exit code 1, as for its other failures. It's a file that
     can't be saved, and not a pipe that its reader has closed.
   - What it did: it panicked with `failed printing to stdout: No space left on device`, and exited
     with 101.

### For the owner to decide
Each of these follows README.md or NOTES.md, but could hurt a user.
- **A very fine table makes an ordinary request slow, and slow to cancel.** Take a decade box's
  100,000 values, from `seq 10 10 1000000`, with E12 and `1000 5 0.01 150 0.5`. That took 97 s, where
  a tolerance of 0.001 gave the same five designs in 10 s. One poll took 12 s, or 20 s for high-pass,
  and a search can't be dropped during a poll. With 10,000 values it took 1 s. No standard series is
  so fine, but nothing limits a table's size.
- **A table that's cut short can gain a part.** `head -c -6 tables/resistors-e96.txt` ends in `976`
  where it had `976k`, and loads with no warning. With E12 and `1631 butterworth:1 0.01 10 0.5`, the
  first pair is then 976 Ω with 100n, though the whole table has nothing below 1k.
- **`4E7` loads as 40 MΩ.** Some parts lists write 4.7 Ω that way. `4k7` is refused, but this form
  reads as an exponent, so a design may use a resistor that the user doesn't have.

### What I tried
- The ticket's rule that nothing changes without a source, against a build of 0042184. 600 random
  command lines printed the same bytes from that build, today's and today's release. Their times were
  within 10%, on the large tables too. That commit's caller and Rust tests pass with today's crate,
  and README.md's two Rust programs run.
- The order of ties, in whole numbers, in 23,850 searches on the supplied tables and wider ones.
  About 2,000 lists had a tie that wasn't just a change of impedance, and all were in the stated order.
- 905 designs, each asked for again by its own cutoff, Q and gain sensitivity, with a tolerance of 0.
  Each came back.
- Half power for 325 Chebyshev filters with 2 to 3 dB of ripple, against the roots of their parts'
  polynomials. 92 crossed it more than once. I also tuned a source until one milliohm decided whether
  a peak reached half power. All agreed to 1e-12.
- Every word of up to five characters from `04.eE-+kn_`, as a resistor and as a capacitor, against
  exact fractions. None was misread, or wrongly refused.
- Paths through links and `..`, broken and looping links, odd and overlong names, a change of folder
  and 5,000 tables in one load. Also 1,000 loads while the file was being replaced by renaming, each
  of which gave one whole version.
- A search that was polled with changing wakers, paused for 12 s, outlived its first thread, followed
  a fork, or ran on a 32 KB stack or on 1 to 64 threads. Also 5,000 searches pending at once, and
  refused or out-of-memory calls in the middle of another. No answer changed, and the catalog stayed
  usable.
- A million gain frequencies (0.2 s), and a list of two million designs (3.5 s).
