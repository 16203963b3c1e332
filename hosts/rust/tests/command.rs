//! Runs the caller as its user would.

use std::process::{Command, Output};

fn find_values(args: &str) -> Output {
    Command::new(env!("CARGO_BIN_EXE_find-values"))
        .current_dir(concat!(env!("CARGO_MANIFEST_DIR"), "/../../tables"))
        .args(args.split(' '))
        .output()
        .unwrap()
}

#[test]
fn it_prints_the_best_designs() {
    let output = find_values("resistors-e96.txt capacitors-e12.txt 1000 0.7071 0.01 10 0.5");
    assert!(output.status.success());

    let printed = String::from_utf8(output.stdout).unwrap();
    let rows: Vec<&str> = printed.lines().skip(1).collect();
    assert_eq!(rows.len(), 5);
    assert_eq!(
        rows[0].split_whitespace().collect::<Vec<_>>().join(" "),
        "3.4k 19.1k 39n 10n 1000.07 0.7073 0.036% 0.349 -0.349 0.500 -0.500 0.589"
    );

    let readme = include_str!("../../../README.md");
    assert!(readme.contains(&format!("```text\n{printed}```")));
}

#[test]
fn it_says_when_there_are_none() {
    let output = find_values("resistors-e24.txt capacitors-e6.txt 1000 0.7071 0.05 10 0.5 0.4");
    assert!(output.status.success());
    assert_eq!(output.stdout, b"No design meets those limits.\n");
}

#[test]
fn it_names_a_table_that_it_cannot_use() {
    for (table, message) in [
        ("gone.txt", "gone.txt: no such file or folder\n"),
        (
            "capacitors-e6.txt",
            "capacitors-e6.txt: line 2: \"100p\" isn't a resistance in whole milliohms, from 1m to 1000G\n",
        ),
    ] {
        let output = find_values(&format!("{table} capacitors-e6.txt 1000 0.7071 0.05 10 0.5"));
        assert_eq!(output.status.code(), Some(1));
        assert_eq!(String::from_utf8(output.stderr).unwrap(), message);
    }
}

/// Returns the lines that a successful run prints, with single spaces between their words.
fn lines_of(args: &str) -> Vec<String> {
    let output = find_values(args);
    assert!(output.status.success(), "{output:?}");

    let printed = String::from_utf8(output.stdout).unwrap();
    let squeeze = |line: &str| line.split_whitespace().collect::<Vec<_>>().join(" ");
    printed.lines().map(squeeze).collect()
}

#[test]
fn it_prints_high_pass_designs() {
    let lines =
        lines_of("--high-pass resistors-e96.txt capacitors-e12.txt 1000 0.7071 0.01 10 0.5");
    assert_eq!(lines.len(), 6);
    assert!(lines[1].starts_with("3.01k 18.2k 68n 6.8n "));
    assert!(lines[3].starts_with("7.5k 15k 15n 15n "));
}

#[test]
fn it_prints_a_whole_filter_as_the_readme_shows() {
    let output =
        find_values("--at 2000 resistors-e96.txt capacitors-e12.txt 1000 bessel:3 0.01 10 0.5");
    assert!(output.status.success());

    let printed = String::from_utf8(output.stdout).unwrap();
    let readme = include_str!("../../../README.md");
    assert!(readme.contains(&format!("```text\n{printed}```")));
}

#[test]
fn it_prints_a_high_pass_filters_gains_in_the_order_asked() {
    let lines = lines_of(
        "--at 2000 --high-pass --at 500 resistors-e24.txt capacitors-e12.txt \
         1000 chebyshev:5:1 0.02 150 0.5",
    );
    assert_eq!(
        lines[lines.len() - 4..],
        [
            "Gain at 2000 Hz: -0.298 dB (ideal -0.272)",
            "Gain at 500 Hz: -45.346 dB (ideal -45.306)",
            "Half power: 967.9583 Hz",
            "Deviation: 0.091 dB",
        ]
    );
}

#[test]
fn it_says_which_stages_have_no_design() {
    assert_eq!(
        lines_of("resistors-e24.txt capacitors-e6.txt 1e9 butterworth:3 0.01 10 0.5"),
        [
            "Stage 1: 1000000000 Hz, first order",
            "No pair is within that tolerance.",
            "",
            "Stage 2: 1000000000 Hz, Q 1.00000, least spread 4.000",
            "No design meets those limits.",
            "",
            "A stage has no design, so there are no figures for the whole filter.",
        ]
    );
}

#[test]
fn it_says_what_is_wrong_with_a_request() {
    for (options, filter, message) in [
        ("", "1000 high", "\"high\" isn't a number"),
        ("", "1000 bessel:2.5", "\"2.5\" isn't an order"),
        ("", "1000 bessel:11", "order: must be from 1 to 10"),
        ("", "1000 chebyshev:4", "usage: "),
        ("", "1000 elliptic:4", "usage: "),
        ("--at 50 ", "1000 0.7071", "usage: "),
        ("--at 1k ", "1000 bessel:2", "\"1k\" isn't a number"),
    ] {
        let output = find_values(&format!(
            "{options}resistors-e24.txt capacitors-e6.txt {filter} 0.05 10 0.5"
        ));
        assert_eq!(output.status.code(), Some(1));
        assert!(String::from_utf8(output.stderr).unwrap().contains(message));
    }
}
