//! Tables and catalogs for the tests.

// Each test program compiles all of this, and uses only some of it.
#![allow(dead_code)]

use std::fs;
use std::ops::Range;
use std::sync::atomic::{AtomicUsize, Ordering};
use stet_sallenkey::{stet, Catalog};

/// The folder of the tables that come with the library.
pub const TABLES: &str = concat!(env!("CARGO_MANIFEST_DIR"), "/../../tables");

/// Returns the path of a supplied table, such as `resistors-e24`.
pub fn supplied_table(name: &str) -> String {
    format!("{TABLES}/{name}.txt")
}

/// Writes a table, and returns its path. Each gets a name of its own, since tests run together.
pub fn write_table(text: &str) -> String {
    static WRITTEN: AtomicUsize = AtomicUsize::new(0);

    let (folder, program) = (env!("CARGO_TARGET_TMPDIR"), env!("CARGO_CRATE_NAME"));
    let number = WRITTEN.fetch_add(1, Ordering::Relaxed);
    let path = format!("{folder}/{program}-{number}.txt");
    fs::write(&path, text).unwrap();
    path
}

pub fn load(resistor_path: &str, capacitor_path: &str) -> Catalog {
    let (resistors, capacitors) = ([resistor_path.into()], [capacitor_path.into()]);
    stet::block_on(Catalog::load(&resistors, &capacitors)).unwrap()
}

/// Loads two of the supplied series, such as `e96` and `e12`.
pub fn supplied_catalog(resistors: &str, capacitors: &str) -> Catalog {
    load(
        &supplied_table(&format!("resistors-{resistors}")),
        &supplied_table(&format!("capacitors-{capacitors}")),
    )
}

/// Loads resistors from 1 ohm to 10M and capacitors from 1p to 1m, with so many in each decade.
pub fn wide_catalog(resistors_per_decade: i32, capacitors_per_decade: i32) -> Catalog {
    load(
        &write_table(&series(resistors_per_decade, 0..7)),
        &write_table(&series(capacitors_per_decade, -12..-3)),
    )
}

/// Loads tables as large as a real range gets: 1,344 resistors and 216 capacitors.
pub fn widest_catalog() -> Catalog {
    wide_catalog(192, 24)
}

/// Returns the text of a table that divides each decade into equal ratios.
fn series(steps: i32, decades: Range<i32>) -> String {
    let mut text = String::new();
    for decade in decades {
        for step in 0..steps {
            text += &format!("{:.2}e{decade}\n", 10f64.powf(step as f64 / steps as f64));
        }
    }

    text
}
