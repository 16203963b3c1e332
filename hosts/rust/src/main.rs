//! Prints the best Sallen-Key designs for a cutoff and a Q.

use std::{env, error::Error, process::ExitCode};
use stet_sallenkey::{stet, Catalog, Design, Request};

const USAGE: &str = "usage: find-values RESISTOR_TABLE CAPACITOR_TABLE CUTOFF_HZ Q TOLERANCE \
                     MAX_SPREAD MAX_SENSITIVITY [MAX_GAIN_SENSITIVITY]";

fn main() -> ExitCode {
    let args: Vec<String> = env::args().skip(1).collect();
    match stet::block_on(run(&args)) {
        Ok(()) => ExitCode::SUCCESS,
        Err(error) => {
            eprintln!("{error}");
            ExitCode::FAILURE
        }
    }
}

async fn run(args: &[String]) -> Result<(), Box<dyn Error>> {
    if !(7..=8).contains(&args.len()) {
        return Err(USAGE.into());
    }

    let request = Request {
        cutoff_hz: number(&args[2])?,
        q: number(&args[3])?,
        tolerance: number(&args[4])?,
        max_spread: number(&args[5])?,
        max_sensitivity: number(&args[6])?,
        max_gain_sensitivity: args.get(7).map(|arg| number(arg)).transpose()?,
        max_results: 5,
    };

    let catalog = Catalog::load(&args[0..1], &args[1..2]).await?;
    let designs = catalog.search(&request).await?;
    if designs.is_empty() {
        println!("No design meets those limits.");
    } else {
        println!("    R1     R2     C1     C2  cutoff Hz       Q   error   S(R1)   S(R2)   S(C1)   S(C2) S(gain)");
        designs.iter().for_each(print_row);
    }

    Ok(())
}

fn number(arg: &str) -> Result<f64, String> {
    arg.parse().map_err(|_| format!("{arg:?} isn't a number"))
}

fn print_row(design: &Design) {
    let (parts, s) = (&design.parts, &design.sensitivities);
    let ohms = |milliohms| with_prefix(milliohms, &["m", "", "k", "M", "G"]);
    let farads = |femtofarads| with_prefix(femtofarads, &["f", "p", "n", "u", "m"]);
    println!(
        "{:>6} {:>6} {:>6} {:>6} {:>10.2} {:>7.4} {:>6.3}% {:>7.3} {:>7.3} {:>7.3} {:>7.3} {:>7.3}",
        ohms(parts.r1_milliohms),
        ohms(parts.r2_milliohms),
        farads(parts.c1_femtofarads),
        farads(parts.c2_femtofarads),
        design.cutoff_hz,
        design.q,
        design.combined_error * 100.0,
        s.r1,
        s.r2,
        s.c1,
        s.c2,
        s.gain,
    );
}

/// Writes a value such as 4.7k. Each prefix is 1,000 times the one before it.
fn with_prefix(value: i64, prefixes: &[&str]) -> String {
    let step = value.ilog(1000).min(prefixes.len() as u32 - 1);
    let scaled = value as f64 / 1000_i64.pow(step) as f64;
    format!("{scaled}{}", prefixes[step as usize])
}
