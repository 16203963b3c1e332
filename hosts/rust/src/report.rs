//! Turns what a search found into the text to print.

use stet_sallenkey::{Design, Figures, Filter, Pair, Stage};

/// A figure is shown with enough decimal places to meet both of these.
struct Precision {
    min_significant_digits: i32,
    min_decimal_places: i32,
}

const DESIGN_CUTOFF: Precision = Precision {
    min_significant_digits: 5,
    min_decimal_places: 2,
};

const DESIGN_Q: Precision = Precision {
    min_significant_digits: 4,
    min_decimal_places: 4,
};

/// This is one part in a million, for a target, a pair's frequency or half power.
const FREQUENCY: Precision = Precision {
    min_significant_digits: 7,
    min_decimal_places: 0,
};

pub fn format_filter(filter: &Filter) -> String {
    let mut text = String::new();
    for (number, stage) in (1..).zip(&filter.stages) {
        text += &format!("Stage {number}: {}\n", format_stage(stage));
    }

    match &filter.figures {
        Some(figures) => text + &format_figures(figures),
        None => text + "A stage has no design, so there are no figures for the whole filter.\n",
    }
}

/// Returns a line of the stage's targets, and then its list.
fn format_stage(stage: &Stage) -> String {
    match stage {
        Stage::FirstOrder { target_hz, pairs } => format!(
            "{} Hz, first order\n{}",
            format_figure(*target_hz, FREQUENCY),
            format_pairs(pairs)
        ),
        Stage::SecondOrder {
            target_hz,
            target_q,
            least_spread,
            designs,
        } => format!(
            "{} Hz, Q {target_q:.5}, least spread {least_spread:.3}\n{}",
            format_figure(*target_hz, FREQUENCY),
            format_designs(designs)
        ),
    }
}

fn format_figures(figures: &Figures) -> String {
    let mut text = String::from("With each stage's first design:\n");
    for gain in &figures.gains {
        text += &format!(
            "Gain at {} Hz: {:.3} dB (ideal {:.3})\n",
            gain.frequency_hz, gain.gain_db, gain.ideal_db
        );
    }

    text + &format!(
        "Half power: {} Hz\nDeviation: {:.3} dB\n",
        format_figure(figures.half_power_hz, FREQUENCY),
        figures.deviation_db
    )
}

fn format_pairs(pairs: &[Pair]) -> String {
    if pairs.is_empty() {
        return "No pair is within that tolerance.\n".into();
    }

    let rows: String = pairs.iter().map(format_pair).collect();
    format!("     R      C         Hz    error\n{rows}")
}

fn format_pair(pair: &Pair) -> String {
    format!(
        "{:>6} {:>6} {:>10} {:>7.3}%\n",
        format_ohms(pair.r_milliohms),
        format_farads(pair.c_femtofarads),
        format_figure(pair.frequency_hz, FREQUENCY),
        pair.error * 100.0,
    )
}

pub fn format_designs(designs: &[Design]) -> String {
    if designs.is_empty() {
        return "No design meets those limits.\n".into();
    }

    let rows: String = designs.iter().map(format_design).collect();
    format!("    R1     R2     C1     C2  cutoff Hz       Q   error   S(R1)   S(R2)   S(C1)   S(C2) S(gain)\n{rows}")
}

fn format_design(design: &Design) -> String {
    let (parts, s) = (&design.parts, &design.sensitivities);
    format!(
        "{:>6} {:>6} {:>6} {:>6} {:>10} {:>7} {:>6.3}% {:>7.3} {:>7.3} {:>7.3} {:>7.3} {:>7.3}\n",
        format_ohms(parts.r1_milliohms),
        format_ohms(parts.r2_milliohms),
        format_farads(parts.c1_femtofarads),
        format_farads(parts.c2_femtofarads),
        format_figure(design.cutoff_hz, DESIGN_CUTOFF),
        format_figure(design.q, DESIGN_Q),
        design.combined_error * 100.0,
        s.r1,
        s.r2,
        s.c1,
        s.c2,
        s.gain,
    )
}

/// The figure has to be above 0.
fn format_figure(figure: f64, precision: Precision) -> String {
    let whole_digits = figure.log10().floor() as i32 + 1;
    let places_for_digits = precision.min_significant_digits - whole_digits;
    let places = places_for_digits.max(precision.min_decimal_places) as usize;
    format!("{figure:.places$}")
}

fn format_ohms(milliohms: i64) -> String {
    with_prefix(milliohms, &["m", "", "k", "M", "G"])
}

fn format_farads(femtofarads: i64) -> String {
    with_prefix(femtofarads, &["f", "p", "n", "u", "m"])
}

/// Writes a value such as 4.7k. Each prefix is 1,000 times the one before it.
fn with_prefix(value: i64, prefixes: &[&str]) -> String {
    let step = value.ilog(1000).min(prefixes.len() as u32 - 1);
    let scaled = value as f64 / 1000_i64.pow(step) as f64;
    format!("{scaled}{}", prefixes[step as usize])
}
