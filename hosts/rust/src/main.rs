//! Prints the best Sallen-Key designs for a cutoff and a Q, or for each stage of a whole filter.

mod arguments;
mod report;

use arguments::{Arguments, Shape, USAGE};
use std::io::{self, ErrorKind, Write};
use std::{env, error::Error, ffi::OsString, fs::File, os::fd::AsFd, process::ExitCode};
use stet_sallenkey::{stet, Catalog};

fn main() -> ExitCode {
    match run() {
        Ok(()) => ExitCode::SUCCESS,
        Err(error) => {
            // If this can't be written, the exit code still tells of the failure.
            let _ = writeln!(io::stderr(), "{error}");
            ExitCode::FAILURE
        }
    }
}

fn run() -> Result<(), Box<dyn Error>> {
    let args = env::args_os().skip(1).map(OsString::into_string);
    let args = args
        .collect::<Result<Vec<_>, _>>()
        .map_err(|arg| format!("{arg:?} isn't UTF-8"))?;
    let arguments = Arguments::parse(&args)?;
    print(&stet::block_on(answer(&arguments))?)
}

/// Writes all of the output. A pipe whose reader has gone isn't a failure.
fn print(text: &str) -> Result<(), Box<dyn Error>> {
    // `println!` panics if it fails, and `Stdout` ignores a file that isn't open for writing.
    let stdout = io::stdout().as_fd().try_clone_to_owned();
    match stdout.and_then(|stdout| File::from(stdout).write_all(text.as_bytes())) {
        Err(error) if error.kind() != ErrorKind::BrokenPipe => {
            Err(format!("can't write the output: {error}").into())
        }
        _ => Ok(()),
    }
}

/// Loads the tables and searches them, and returns the text to print.
async fn answer(arguments: &Arguments) -> Result<String, Box<dyn Error>> {
    let catalog = Catalog::load(&arguments.resistor_tables, &arguments.capacitor_tables).await?;
    let options = &arguments.options;
    match arguments.shape {
        // Only a whole filter has gains. A bad table is reported first, so this is checked here.
        Shape::Stage { .. } if !options.gains_at_hz.is_empty() => Err(USAGE.into()),
        Shape::Stage { q } => {
            let request = arguments.stage_request(q);
            let search =
                catalog.search_with_source(&request, options.response, options.source_milliohms);
            Ok(report::format_designs(&search.await?))
        }
        Shape::Filter { ref family, order } => {
            let request = arguments.filter_request(family.clone(), order);
            let search = catalog.search_filter_with_source(&request, options.source_milliohms);
            Ok(report::format_filter(&search.await?))
        }
    }
}
