# Sallen-Key Value Finder
This is a library for Rust programs that finds resistors and capacitors that you can buy for a
unity-gain Sallen-Key filter, low-pass or high-pass. You give it a cutoff, a Q, your limits, and
files that list the values that you can get. It searches their combinations on all cores, and
returns the best designs with their cutoff, Q and sensitivities.

It can also design a whole Butterworth, Bessel or Chebyshev filter from several stages, and for
low-pass it can allow for your source's resistance. One stage looks like this:

    in ── R1 ──┬── R2 ──┬── buffer ──┬── out      Low-pass
               │        C2           │            cutoff = 1 / (2π √(R1 R2 C1 C2))
               │      ground         │            Q = √(R1 R2 C1 C2) / (C2 (R1 + R2))
               └──────── C1 ─────────┘

    in ── C1 ──┬── C2 ──┬── buffer ──┬── out      High-pass
               │        R2           │            cutoff = 1 / (2π √(R1 R2 C1 C2))
               │      ground         │            Q = √(R1 R2 C1 C2) / (R1 (C1 + C2))
               └──────── R1 ─────────┘

## Try it
The folder hosts/rust has a small command that uses the library. This page calls that command the
caller. From the project's top folder, these lines build the library and ask the caller for a
low-pass stage at 1000 Hz with a Q of 0.7071, from E96 resistors and E12 capacitors.

```sh
stet build --lib rust sallenkey.stet -o dist/rust
cargo run --quiet --manifest-path hosts/rust/Cargo.toml -- \
  tables/resistors-e96.txt tables/capacitors-e12.txt 1000 0.7071 0.01 10 0.5
```
```text
    R1     R2     C1     C2  cutoff Hz       Q   error   S(R1)   S(R2)   S(C1)   S(C2) S(gain)
  3.4k  19.1k    39n    10n    1000.07  0.7073  0.036%   0.349  -0.349   0.500  -0.500   0.589
   34k   191k   3.9n     1n    1000.07  0.7073  0.036%   0.349  -0.349   0.500  -0.500   0.589
 2.74k   7.5k    56n    22n    1000.25  0.7063  0.138%   0.232  -0.232   0.500  -0.500   0.681
 27.4k    75k   5.6n   2.2n    1000.25  0.7063  0.138%   0.232  -0.232   0.500  -0.500   0.681
  274k   750k   560p   220p    1000.25  0.7063  0.138%   0.232  -0.232   0.500  -0.500   0.681
```

The caller's arguments are the two tables, the cutoff in hertz, Q, and then these limits. A design
that's exactly at a limit is allowed, and any limit but the tolerance may be `inf`.

| Limit | In the example | What it means |
|-|-|-|
| Tolerance | `0.01` | The cutoff and Q may each be 1% from their targets. |
| Spread | `10` | One resistor may be at most 10 times the other, and likewise the capacitors. |
| Sensitivity | `0.5` | A 1% change in any one part may change Q by at most about 0.5%. |
| Gain sensitivity | Left out | This optional limit is the same for a change in the amplifier's gain. |

Each row is one design, and the caller shows the best five.

| Column | What it shows |
|-|-|
| R1, R2, C1, C2 | These are the parts to buy, in ohms and farads. |
| cutoff Hz, Q | These are what the parts give. The cutoff is the stage's natural frequency. |
| error | This is the combined error: the relative errors in cutoff and Q, added without signs. |
| S(R1) to S(C2) | These are Q's sensitivities. At 0.349, a part that's 1% high raises Q by 0.349%. |
| S(gain) | This is Q's sensitivity to the amplifier's gain, which is never exactly 1 in practice. |

**A sensitivity limit below 0.5 rejects every design,** since Q's sensitivity is always ±0.5 to a
low-pass stage's capacitors and a high-pass stage's resistors. To the other parts it's less. To get
sturdier designs, set a limit on gain sensitivity.

For a high-pass stage, put `--high-pass` before the tables.

## Call it
Build the library, and add `stet_sallenkey = { path = "dist/rust" }` to your dependencies, with the
path from your crate. This program reads the supplied tables, so run it from the project's top
folder.

```rust
use stet_sallenkey::{stet, Catalog, Request};

fn main() -> Result<(), Box<dyn std::error::Error>> {
    // Any executor will do in place of block_on.
    stet::block_on(async {
        let resistors = ["tables/resistors-e96.txt".to_string()];
        let capacitors = ["tables/capacitors-e12.txt".to_string()];
        let catalog = Catalog::load(&resistors, &capacitors).await?;

        let request = Request {
            cutoff_hz: 1000.0,
            q: 0.7071,
            tolerance: 0.01, // The cutoff and Q may each be 1% off.
            max_spread: 10.0,
            max_sensitivity: 0.5,
            max_gain_sensitivity: Some(1.0),
            max_results: 3,
        };
        for design in catalog.search(&request).await? {
            println!("{:?}: {:.2} Hz, Q {:.4}", design.parts, design.cutoff_hz, design.q);
        }
        Ok(())
    })
}
```

- `search` is for low-pass, and `search_high_pass` takes the same request. If nothing meets the
  request, the list is empty.
- Parts come back as whole milliohms and femtofarads, so they're exactly the tables' values.
- Loading blocks the polling thread while it reads. A search yields as it goes, and dropping its
  future cancels it. Several threads may search one catalog at once.
- A request with a number that's out of range or NaN is rejected as `InvalidArgument`, with a
  message that names it.

## Whole filters
In the caller, write `butterworth:ORDER`, `bessel:ORDER` or `chebyshev:ORDER:RIPPLE_DB` in place of
Q. Put `--at HZ` before the tables for each frequency at which you want the gain.

```sh
cargo run --quiet --manifest-path hosts/rust/Cargo.toml -- --at 2000 \
  tables/resistors-e96.txt tables/capacitors-e12.txt 1000 bessel:3 0.01 10 0.5
```
```text
Stage 1: 1322.676 Hz, first order
     R      C         Hz    error
 2.15k    56n   1321.885  -0.060%
 21.5k   5.6n   1321.885  -0.060%
  215k   560p   1321.885  -0.060%
 3.65k    33n   1321.336  -0.101%
 36.5k   3.3n   1321.336  -0.101%

Stage 2: 1447.617 Hz, Q 0.69105, least spread 1.910
    R1     R2     C1     C2  cutoff Hz       Q   error   S(R1)   S(R2)   S(C1)   S(C2) S(gain)
 1.15k  4.75k    82n    27n    1447.22  0.6903  0.128%   0.305  -0.305   0.500  -0.500   0.592
 11.5k  47.5k   8.2n   2.7n    1447.22  0.6903  0.128%   0.305  -0.305   0.500  -0.500   0.592
  115k   475k   820p   270p    1447.22  0.6903  0.128%   0.305  -0.305   0.500  -0.500   0.592
 1.27k  9.31k    68n    15n    1449.25  0.6920  0.249%   0.380  -0.380   0.500  -0.500   0.544
 12.7k  93.1k   6.8n   1.5n    1449.25  0.6920  0.249%   0.380  -0.380   0.500  -0.500   0.544

With each stage's first design:
Gain at 2000 Hz: -12.015 dB (ideal -12.000)
Half power: 998.5245 Hz
Deviation: 0.010 dB
```

In Rust, call `search_filter`.

```rust
use stet_sallenkey::{stet, Catalog, Family, FilterRequest, Response, Stage};

fn main() -> Result<(), Box<dyn std::error::Error>> {
    let resistors = ["tables/resistors-e24.txt".to_string()];
    let capacitors = ["tables/capacitors-e12.txt".to_string()];
    let catalog = stet::block_on(Catalog::load(&resistors, &capacitors))?;

    let request = FilterRequest {
        response: Response::HighPass,
        family: Family::Chebyshev { ripple_db: 1.0 },
        order: 5,
        cutoff_hz: 1000.0,
        tolerance: 0.02,
        max_spread: 150.0,
        max_sensitivity: 0.5,
        max_gain_sensitivity: None,
        max_results: 3,
        gains_at_hz: vec![2000.0, 500.0],
    };
    let filter = stet::block_on(catalog.search_filter(&request))?;
    for stage in &filter.stages {
        match stage {
            Stage::FirstOrder { pairs, .. } => println!("{:?}", pairs.first()),
            Stage::SecondOrder { designs, .. } => println!("{:?}", designs.first()),
        }
    }
    if let Some(figures) = filter.figures {
        println!("Within {:.3} dB of the ideal", figures.deviation_db);
    }
    Ok(())
}
```

- The order is from 1 to 10, the ripple from 0.01 to 3 dB, and the cutoff and `gains_at_hz` from
  0.001 Hz to 1 GHz.
- Butterworth and Bessel filters are at half power at the cutoff. A Chebyshev filter's cutoff is the
  edge of its ripple band. Its even orders ripple above 0 dB, and its odd orders below.
- The stages come in order of rising Q. Each has its targets, the least spread that gives exactly
  that Q, and the list that a single search gives. An odd order begins with a buffered resistor and
  capacitor. No limit on spread or sensitivity applies to that pair, even one below 0.5.
- The figures are for each stage's first design: the gains beside the ideal's, the half-power
  frequency to one part in a million, and the largest deviation from the ideal in the passband, to
  0.001 dB. If nothing meets a stage, its list is empty and there are no figures.

## Your source's resistance
A low-pass request may give the resistance of what drives it. In the caller, put `--source OHMS`
before the tables.

```sh
cargo run --quiet --manifest-path hosts/rust/Cargo.toml -- --source 600 \
  tables/resistors-e96.txt tables/capacitors-e12.txt 1000 0.7071 0.01 10 0.5
```
```text
    R1     R2     C1     C2  cutoff Hz       Q   error   S(R1)   S(R2)   S(C1)   S(C2) S(gain)
   21k  11.5k    15n   6.8n     999.87  0.7072  0.026%  -0.148   0.153   0.500  -0.500   1.439
  2.8k  19.1k    39n    10n    1000.07  0.7073  0.036%   0.287  -0.349   0.500  -0.500   0.589
 4.64k  9.76k    33n    15n    1000.29  0.7071  0.036%   0.133  -0.151   0.500  -0.500   0.769
 63.4k  38.3k   4.7n   2.2n     999.70  0.7074  0.069%  -0.124   0.126   0.500  -0.500   1.337
  523k   976k   330p   150p    1000.67  0.7071  0.072%   0.151  -0.151   0.500  -0.500   0.768
```

The library takes it in whole milliohms, from 0 to 1 MΩ. Use one of these calls in place of `search`
or `search_filter`, with the same request. At 0, the answers are those of the calls that take no
source.

```rust
let designs = catalog.search_with_source(&request, Response::LowPass, 600_000).await?;
let filter = catalog.search_filter_with_source(&filter_request, 600_000).await?;
```

- The source is in series with R1, or a first-order stage's R, so it adds to that resistor in the
  equations. The listed values are still the ones to buy, and the spread limit applies to them.
  S(R1) is Q's sensitivity to that resistor alone.
- **R1 may be larger than R2,** since swapping them now makes a different filter. Such a design is
  usually more sensitive to the gain, which `max_gain_sensitivity` limits.
- In a whole filter, it drives only the first stage, since the others follow a buffer. The targets,
  the least spreads and the ideal filter don't change. Gains are measured from the source's
  open-circuit voltage.
- High-pass doesn't take a source for now. One above 0 is rejected as `InvalidArgument`, as is any
  that's out of range.

## Tables
A table is a text file that lists **every value, in every decade,** in ohms or farads. So it can be a
standard series, or just what you have in stock. tables/ has E24 and E96 resistors, and E6 and E12
capacitors.

```text
# White space separates values. The prefixes are p, n, u or µ, m, k or K, M and G.
470 1k 2.2k 4.7e3
1M
```

- Each kind of component needs at least one table. If any table is unreadable, lists nothing or has
  a bad value, the whole load fails. The error names the file, and for a bad value its line.
- A resistor that's just digits, a capital E and digits is refused, as `4k7` is, since some parts
  lists write 4.7 Ω as `4E7`. That includes `1E3`. Any other exponent is read as one, so **`4e7` is
  still 40 MΩ.** Capacitor tables have no such rule.
- **Every number outside a comment is a part,** even a stock count or a word that was cut short.
  `10k 25` lists a 25 Ω resistor too, and a file that ends partway through `976k` may list 976 Ω.

## How long a search takes
These times are for a low-pass stage on four cores.

| Tables | Request | Time |
|-|-|-|
| The supplied ones | Any | Under 2 s |
| 1,344 resistors and 216 capacitors | A tolerance of 1% | 0.04 to 0.5 s |
| 1,344 resistors and 216 capacitors | Limits that reject nearly everything | 1.5 s at 5%, 17 s at 50%, and a minute or more from 90% |
| A decade box's 100,000 resistors, and E12 capacitors | 1000 Hz and a Q of 5 | About a minute at 1%, and longer at a wider tolerance |

High-pass can take about half as long again. With a source, both orders of the resistors are tried,
so a search takes about twice as long, and sometimes four times. A whole filter takes as long as its
stages' searches, one after another.

You can cancel even a slow search promptly. On four cores, with any of these tables and at any
tolerance, no poll takes over a second for a list of up to 100 designs. That goes for a whole filter
too.

## When the caller fails
If the caller can't use its arguments or a table, or can't write its output, it says why on standard
error and exits with 1. It refuses an argument that isn't UTF-8, even a table's name. If its output
goes to a pipe whose reader has gone, it says nothing and exits with 0.

## What's proved
The library is written in Stet, whose compiler proves claims about the code for every input. The
claims are on `Catalog.load` and the five searches, in sallenkey.stet. They're about calls that
return, so none says how long one takes. They cover the library, and not what the caller prints.

**Loading,** for any files:
- A catalog's resistors are just the values that its resistor files listed when they were read, with
  none added or left out, and likewise its capacitors. Nothing in a comment counts.
- A load always fails if a file lists nothing, or has a word that isn't a value. Otherwise it fails
  only if a file can't be read, or if you name no file for the resistors or for the capacitors.
- Loading writes no file.

Reading each word is only tested: that `4.7k` is 4,700 ohms, and that `4k7` and `4E7` aren't
resistors.

**Searching for a stage,** low-pass or high-pass, for every catalog, request and source that's
accepted:
- Each part is one of the catalog's values for its kind. For low-pass with no source, or one of 0,
  R1 is never larger than R2. For high-pass, C2 is never larger than C1.
- The ratio of the listed resistors, and that of the capacitors, is within the spread limit.
- Each reported sensitivity is within its limit, and both errors are within the tolerance.
- **No design that meets those conditions is left out,** unless the list already has `max_results`
  designs that all rank ahead of it. So the list is empty only if there's no such design.
- The designs are ranked by combined error, and ties by R1, R2, C1 and then C2. No choice of parts
  is listed twice, and there are at most `max_results`.
- Each design's cutoff, Q and sensitivities are computed from its own parts and your source, and its
  errors from those figures and your targets.
- A source changes the cutoff and Q exactly as adding its resistance to R1 would, and likewise for a
  first-order stage's R. This is claimed in src/circuit.stet, for sums of up to 1 TΩ.

Figures are compared with their limits as 64-bit floats. The sensitivities and Q's error are rounded
first, which is proved to move a figure of up to 100 by at most 1e-12, and a larger one by at most
one part in 1e13.

**Searching for a whole filter:**
- Every stage that's computed for your family, order and cutoff is listed, in turn, with its targets.
- Each second-order stage's list keeps all of the rules for a single stage, with its own targets and
  your limits.
- The first stage's list is for your source, and each later one's is for a perfect source.
- A first-order stage lists at most `max_results` pairs, each from the catalog and within the
  tolerance. They're ranked by the error's magnitude, and ties by R and then C. None is listed
  twice, and none is left out unless the list is full of pairs that rank ahead of it.
- You get the whole filter's figures whenever every stage has a design, and never otherwise. They're
  computed from each stage's first design, with a gain for each of your frequencies, in your order.

**The formulas themselves are only tested.** The proofs of both kinds of search take them as right:
those for a stage's cutoff, Q and sensitivities, for a filter's targets, and for its gains,
half-power frequency and deviation.

A request's ranges, and that a high-pass has no source, are checked on every call.

Once a request is accepted, a search fails only if its check for a cancel tells it to stop. No index
or sum in the library's own code can panic. That a stage's targets are finite and above 0 isn't
proved, but is checked on every call.

## What's only tested
- The equations are the circuit's, with or without a source. They're compared with its node
  equations, and with the textbook's sensitivities. The Rust tests also try every combination, with
  formulas of their own.
- The rounding lets through a figure that's exactly at its limit.
- No circuit is lost by listing just one order of the resistors when the source is perfect, or for
  high-pass of the capacitors.
- The targets make the named filter, with Q rising. Every order is compared with its family's
  defining polynomial.
- A whole filter's gains, half-power frequency and deviation are right, and so are the scaling and
  mirroring of its frequencies. They're compared with closed forms, and with fine sampling of the
  listed parts' response. The scans in src/cascade.stet size their steps to catch even the narrowest
  peak.
- A word's number and prefix give the right value, and a load's error names the right file and line.
- The four files in tables/ hold the standard series. Each value is compared with E96's formula, or
  with a separate list of E24.
- A cancel stops a search, and the one-line check for it doesn't stop any other.
- No poll takes over a second. That's timed on 1,344 resistors with 216 capacitors and on a decade
  box's 100,000 resistors, for one stage and for a whole filter.
- A search's memory goes by `max_results`, and not by the size of the tables.
- A catalog lists its values, several threads can search it at once, and values pass correctly to
  and from Rust.
- The caller prints what the library found, and exits with the right code.

`stet prove` checks the proofs, and `stet test --scripts` runs the tests, including the Rust ones.
slow/decade_box.sh runs a search of the decade box to its end and times each poll, which takes about
a minute.
