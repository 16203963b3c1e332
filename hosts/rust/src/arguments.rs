//! Reads the command line. The library checks that its numbers are in range.

use stet_sallenkey::{Family, FilterRequest, Request, Response};

pub const USAGE: &str = "\
usage: find-values [OPTIONS] RESISTOR_TABLE CAPACITOR_TABLE CUTOFF_HZ Q LIMITS
       find-values [OPTIONS] [--at HZ]... RESISTOR_TABLE CAPACITOR_TABLE CUTOFF_HZ FILTER LIMITS
OPTIONS are --high-pass, or for low-pass --source OHMS
LIMITS are TOLERANCE MAX_SPREAD MAX_SENSITIVITY [MAX_GAIN_SENSITIVITY]
FILTER is butterworth:ORDER, bessel:ORDER or chebyshev:ORDER:RIPPLE_DB";

const MAX_RESULTS: i64 = 5;

pub struct Arguments {
    pub options: Options,
    pub resistor_tables: [String; 1],
    pub capacitor_tables: [String; 1],
    cutoff_hz: f64,
    pub shape: Shape,
    tolerance: f64,
    max_spread: f64,
    max_sensitivity: f64,
    max_gain_sensitivity: Option<f64>,
}

/// What comes before the tables.
pub struct Options {
    pub response: Response,
    pub source_milliohms: i64,
    pub gains_at_hz: Vec<f64>,
}

/// What the argument after the cutoff asks for.
pub enum Shape {
    Stage { q: f64 },
    Filter { family: Family, order: i64 },
}

impl Arguments {
    pub fn parse(args: &[String]) -> Result<Arguments, String> {
        let (options, args) = parse_options(args)?;
        let [resistors, capacitors, cutoff, shape, tolerance, spread, sensitivity, rest @ ..] =
            args
        else {
            return Err(USAGE.into());
        };
        let gain_sensitivity = match rest {
            [] => None,
            [limit] => Some(limit.as_str()),
            _ => return Err(USAGE.into()),
        };

        Ok(Arguments {
            options,
            resistor_tables: [resistors.clone()],
            capacitor_tables: [capacitors.clone()],
            cutoff_hz: parse_number(cutoff)?,
            shape: parse_shape(shape)?,
            tolerance: parse_number(tolerance)?,
            max_spread: parse_number(spread)?,
            max_sensitivity: parse_number(sensitivity)?,
            max_gain_sensitivity: gain_sensitivity.map(parse_number).transpose()?,
        })
    }

    pub fn stage_request(&self, q: f64) -> Request {
        Request {
            cutoff_hz: self.cutoff_hz,
            q,
            tolerance: self.tolerance,
            max_spread: self.max_spread,
            max_sensitivity: self.max_sensitivity,
            max_gain_sensitivity: self.max_gain_sensitivity,
            max_results: MAX_RESULTS,
        }
    }

    pub fn filter_request(&self, family: Family, order: i64) -> FilterRequest {
        FilterRequest {
            response: self.options.response,
            family,
            order,
            cutoff_hz: self.cutoff_hz,
            tolerance: self.tolerance,
            max_spread: self.max_spread,
            max_sensitivity: self.max_sensitivity,
            max_gain_sensitivity: self.max_gain_sensitivity,
            max_results: MAX_RESULTS,
            gains_at_hz: self.options.gains_at_hz.clone(),
        }
    }
}

/// Returns the options, and the arguments that follow them. Of two sources, the later counts.
fn parse_options(mut args: &[String]) -> Result<(Options, &[String]), String> {
    let mut options = Options {
        response: Response::LowPass,
        source_milliohms: 0,
        gains_at_hz: Vec::new(),
    };
    loop {
        args = match args {
            [option, rest @ ..] if option == "--high-pass" => {
                options.response = Response::HighPass;
                rest
            }
            [option, ohms, rest @ ..] if option == "--source" => {
                options.source_milliohms = parse_source(ohms)?;
                rest
            }
            [option, hertz, rest @ ..] if option == "--at" => {
                options.gains_at_hz.push(parse_number(hertz)?);
                rest
            }
            _ => return Ok((options, args)),
        };
    }
}

fn parse_shape(arg: &str) -> Result<Shape, String> {
    let (family, order) = match arg.split(':').collect::<Vec<_>>()[..] {
        [q] => {
            return Ok(Shape::Stage {
                q: parse_number(q)?,
            })
        }
        ["butterworth", order] => (Family::Butterworth, order),
        ["bessel", order] => (Family::Bessel, order),
        ["chebyshev", order, ripple_db] => {
            let ripple_db = parse_number(ripple_db)?;
            (Family::Chebyshev { ripple_db }, order)
        }
        _ => return Err(USAGE.into()),
    };

    let order = order
        .parse()
        .map_err(|_| format!("{order:?} isn't an order"))?;
    Ok(Shape::Filter { family, order })
}

fn parse_number(arg: &str) -> Result<f64, String> {
    arg.parse().map_err(|_| format!("{arg:?} isn't a number"))
}

/// Reads a number of ohms, and returns it in milliohms.
fn parse_source(arg: &str) -> Result<i64, String> {
    let ohms = parse_number(arg)?;
    if ohms.is_nan() || decimal_places(arg)? > 3.0 {
        return Err(format!(
            "a source of {arg} ohms isn't a whole number of milliohms"
        ));
    }

    // This only undoes the float's own error. A number that's too large stays out of range.
    Ok((ohms * 1e3).round() as i64)
}

/// Returns how many decimal places a number needs. It reads the text, since a float drops some.
///
/// The count is a float because an exponent, as in 1e-99999999999999999999, may not fit an integer.
fn decimal_places(arg: &str) -> Result<f64, String> {
    let (digits, exponent) = arg.split_once(['e', 'E']).unwrap_or((arg, "0"));
    let (whole, fraction) = digits.split_once('.').unwrap_or((digits, ""));
    let last_nonzero = format!("{whole}{fraction}").rfind(|digit| matches!(digit, '1'..='9'));
    Ok(match last_nonzero {
        Some(at) => (at + 1) as f64 - whole.len() as f64 - parse_number(exponent)?,
        None => 0.0,
    })
}
