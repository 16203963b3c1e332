//! Prints the best Sallen-Key designs for a cutoff and a Q, or for each stage of a whole filter.

use std::io::{self, ErrorKind, Write};
use std::{env, error::Error, ffi::OsString, fs::File, os::fd::AsFd, process::ExitCode};
use stet_sallenkey::{
    stet, Catalog, Design, Family, Filter, FilterRequest, Pair, Request, Response, Stage,
};

const USAGE: &str = "\
usage: find-values [OPTIONS] RESISTOR_TABLE CAPACITOR_TABLE CUTOFF_HZ Q LIMITS
       find-values [OPTIONS] [--at HZ]... RESISTOR_TABLE CAPACITOR_TABLE CUTOFF_HZ FILTER LIMITS
OPTIONS are --high-pass, or for low-pass --source OHMS
LIMITS are TOLERANCE MAX_SPREAD MAX_SENSITIVITY [MAX_GAIN_SENSITIVITY]
FILTER is butterworth:ORDER, bessel:ORDER or chebyshev:ORDER:RIPPLE_DB";

const MAX_RESULTS: i64 = 5;

fn main() -> ExitCode {
    match run() {
        Ok(()) => ExitCode::SUCCESS,
        Err(error) => {
            // If this can't be written, the exit code still tells of the failure.
            let _ = writeln!(io::stderr(), "{error}");
            ExitCode::FAILURE
        }
    }
}

fn run() -> Result<(), Box<dyn Error>> {
    let args = env::args_os().skip(1).map(OsString::into_string);
    let args = args
        .collect::<Result<Vec<_>, _>>()
        .map_err(|arg| format!("{arg:?} isn't UTF-8"))?;
    print(&stet::block_on(answer(&args))?)
}

/// Writes all of the output. A pipe whose reader has gone isn't a failure.
fn print(text: &[u8]) -> Result<(), Box<dyn Error>> {
    // `println!` panics if it fails, and `Stdout` ignores a file that isn't open for writing.
    let stdout = io::stdout().as_fd().try_clone_to_owned();
    match stdout.and_then(|stdout| File::from(stdout).write_all(text)) {
        Err(error) if error.kind() != ErrorKind::BrokenPipe => {
            Err(format!("can't write the output: {error}").into())
        }
        _ => Ok(()),
    }
}

/// Returns the text to print.
async fn answer(mut args: &[String]) -> Result<Vec<u8>, Box<dyn Error>> {
    let mut response = Response::LowPass;
    let mut source = 0;
    let mut gains_at_hz = Vec::new();
    loop {
        match args {
            [option, rest @ ..] if option == "--high-pass" => {
                response = Response::HighPass;
                args = rest;
            }
            [option, ohms, rest @ ..] if option == "--source" => {
                source = source_milliohms(ohms)?;
                args = rest;
            }
            [option, hertz, rest @ ..] if option == "--at" => {
                gains_at_hz.push(number(hertz)?);
                args = rest;
            }
            _ => break,
        }
    }

    if !(7..=8).contains(&args.len()) {
        return Err(USAGE.into());
    }

    let cutoff_hz = number(&args[2])?;
    let shape = shape(&args[3])?;
    let tolerance = number(&args[4])?;
    let max_spread = number(&args[5])?;
    let max_sensitivity = number(&args[6])?;
    let max_gain_sensitivity = args.get(7).map(|arg| number(arg)).transpose()?;

    let catalog = Catalog::load(&args[0..1], &args[1..2]).await?;
    let mut text = Vec::new();
    match shape {
        Shape::Stage { .. } if !gains_at_hz.is_empty() => return Err(USAGE.into()),
        Shape::Stage { q } => {
            let request = Request {
                cutoff_hz,
                q,
                tolerance,
                max_spread,
                max_sensitivity,
                max_gain_sensitivity,
                max_results: MAX_RESULTS,
            };
            let search = catalog.search_with_source(&request, response, source);
            write_designs(&mut text, &search.await?)?;
        }
        Shape::Filter { family, order } => {
            let request = FilterRequest {
                response,
                family,
                order,
                cutoff_hz,
                tolerance,
                max_spread,
                max_sensitivity,
                max_gain_sensitivity,
                max_results: MAX_RESULTS,
                gains_at_hz,
            };
            let search = catalog.search_filter_with_source(&request, source);
            write_filter(&mut text, &search.await?)?;
        }
    }

    Ok(text)
}

/// What the argument after the cutoff asks for.
enum Shape {
    Stage { q: f64 },
    Filter { family: Family, order: i64 },
}

fn shape(arg: &str) -> Result<Shape, String> {
    let (family, order) = match arg.split(':').collect::<Vec<_>>()[..] {
        [q] => return Ok(Shape::Stage { q: number(q)? }),
        ["butterworth", order] => (Family::Butterworth, order),
        ["bessel", order] => (Family::Bessel, order),
        ["chebyshev", order, ripple_db] => {
            let ripple_db = number(ripple_db)?;
            (Family::Chebyshev { ripple_db }, order)
        }
        _ => return Err(USAGE.into()),
    };

    let order = order
        .parse()
        .map_err(|_| format!("{order:?} isn't an order"))?;
    Ok(Shape::Filter { family, order })
}

fn number(arg: &str) -> Result<f64, String> {
    arg.parse().map_err(|_| format!("{arg:?} isn't a number"))
}

/// Reads a number of ohms. The library checks its range.
fn source_milliohms(arg: &str) -> Result<i64, String> {
    let ohms = number(arg)?;
    if ohms.is_nan() || decimal_places(arg)? > 3.0 {
        return Err(format!(
            "a source of {arg} ohms isn't a whole number of milliohms"
        ));
    }

    // This only undoes the float's own error. A number that's too large stays out of range.
    Ok((ohms * 1e3).round() as i64)
}

/// Returns how many decimal places a number needs. It reads the text, since a float drops some.
fn decimal_places(arg: &str) -> Result<f64, String> {
    let (digits, exponent) = arg.split_once(['e', 'E']).unwrap_or((arg, "0"));
    let (whole, fraction) = digits.split_once('.').unwrap_or((digits, ""));
    let last_nonzero = format!("{whole}{fraction}").rfind(|digit| matches!(digit, '1'..='9'));
    Ok(match last_nonzero {
        Some(at) => (at + 1) as f64 - whole.len() as f64 - number(exponent)?,
        None => 0.0,
    })
}

fn write_filter(out: &mut impl Write, filter: &Filter) -> io::Result<()> {
    for (number, stage) in (1..).zip(&filter.stages) {
        match stage {
            Stage::FirstOrder { target_hz, pairs } => {
                writeln!(out, "Stage {number}: {} Hz, first order", hertz(*target_hz))?;
                write_pairs(out, pairs)?;
            }
            Stage::SecondOrder {
                target_hz,
                target_q,
                least_spread,
                designs,
            } => {
                writeln!(
                    out,
                    "Stage {number}: {} Hz, Q {target_q:.5}, least spread {least_spread:.3}",
                    hertz(*target_hz)
                )?;
                write_designs(out, designs)?;
            }
        }
        writeln!(out)?;
    }

    let Some(figures) = &filter.figures else {
        return writeln!(
            out,
            "A stage has no design, so there are no figures for the whole filter."
        );
    };

    writeln!(out, "With each stage's first design:")?;
    for gain in &figures.gains {
        writeln!(
            out,
            "Gain at {} Hz: {:.3} dB (ideal {:.3})",
            gain.frequency_hz, gain.gain_db, gain.ideal_db
        )?;
    }
    writeln!(out, "Half power: {} Hz", hertz(figures.half_power_hz))?;
    writeln!(out, "Deviation: {:.3} dB", figures.deviation_db)
}

fn write_pairs(out: &mut impl Write, pairs: &[Pair]) -> io::Result<()> {
    if pairs.is_empty() {
        return writeln!(out, "No pair is within that tolerance.");
    }

    writeln!(out, "     R      C         Hz    error")?;
    for pair in pairs {
        writeln!(
            out,
            "{:>6} {:>6} {:>10} {:>7.3}%",
            ohms(pair.r_milliohms),
            farads(pair.c_femtofarads),
            hertz(pair.frequency_hz),
            pair.error * 100.0,
        )?;
    }
    Ok(())
}

fn write_designs(out: &mut impl Write, designs: &[Design]) -> io::Result<()> {
    if designs.is_empty() {
        writeln!(out, "No design meets those limits.")
    } else {
        writeln!(out, "    R1     R2     C1     C2  cutoff Hz       Q   error   S(R1)   S(R2)   S(C1)   S(C2) S(gain)")?;
        designs.iter().try_for_each(|design| write_row(out, design))
    }
}

fn write_row(out: &mut impl Write, design: &Design) -> io::Result<()> {
    let (parts, s) = (&design.parts, &design.sensitivities);
    writeln!(
        out,
        "{:>6} {:>6} {:>6} {:>6} {:>10} {:>7} {:>6.3}% {:>7.3} {:>7.3} {:>7.3} {:>7.3} {:>7.3}",
        ohms(parts.r1_milliohms),
        ohms(parts.r2_milliohms),
        farads(parts.c1_femtofarads),
        farads(parts.c2_femtofarads),
        with_digits(design.cutoff_hz, 5, 2),
        with_digits(design.q, 4, 4),
        design.combined_error * 100.0,
        s.r1,
        s.r2,
        s.c1,
        s.c2,
        s.gain,
    )
}

/// Writes a frequency to at least seven digits, which is one part in a million.
fn hertz(frequency: f64) -> String {
    with_digits(frequency, 7, 0)
}

/// Writes a figure above 0 to at least so many significant digits, and so many decimal places.
fn with_digits(figure: f64, digits: i32, least_places: i32) -> String {
    let whole_digits = figure.log10().floor() as i32 + 1;
    let places = (digits - whole_digits).max(least_places) as usize;
    format!("{figure:.places$}")
}

fn ohms(milliohms: i64) -> String {
    with_prefix(milliohms, &["m", "", "k", "M", "G"])
}

fn farads(femtofarads: i64) -> String {
    with_prefix(femtofarads, &["f", "p", "n", "u", "m"])
}

/// Writes a value such as 4.7k. Each prefix is 1,000 times the one before it.
fn with_prefix(value: i64, prefixes: &[&str]) -> String {
    let step = value.ilog(1000).min(prefixes.len() as u32 - 1);
    let scaled = value as f64 / 1000_i64.pow(step) as f64;
    format!("{scaled}{}", prefixes[step as usize])
}
