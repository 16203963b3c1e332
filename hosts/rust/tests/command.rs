//! Runs the caller as its user would.

use std::process::{Command, Output};

fn find_values(args: &str) -> Output {
    Command::new(env!("CARGO_BIN_EXE_find-values"))
        .current_dir(concat!(env!("CARGO_MANIFEST_DIR"), "/../../tables"))
        .args(args.split(' '))
        .output()
        .unwrap()
}

#[test]
fn it_prints_the_best_designs() {
    let output = find_values("resistors-e96.txt capacitors-e12.txt 1000 0.7071 0.01 10 0.5");
    assert!(output.status.success());

    let printed = String::from_utf8(output.stdout).unwrap();
    let rows: Vec<&str> = printed.lines().skip(1).collect();
    assert_eq!(rows.len(), 5);
    assert_eq!(
        rows[0].split_whitespace().collect::<Vec<_>>().join(" "),
        "3.4k 19.1k 39n 10n 1000.07 0.7073 0.036% 0.349 -0.349 0.500 -0.500 0.589"
    );

    let readme = include_str!("../../../README.md");
    assert!(readme.contains(&format!("```text\n{printed}```")));
}

#[test]
fn it_says_when_there_are_none() {
    let output = find_values("resistors-e24.txt capacitors-e6.txt 1000 0.7071 0.05 10 0.5 0.4");
    assert!(output.status.success());
    assert_eq!(output.stdout, b"No design meets those limits.\n");
}

#[test]
fn it_names_a_table_that_it_cannot_use() {
    for (table, message) in [
        ("gone.txt", "gone.txt: no such file or folder\n"),
        (
            "capacitors-e6.txt",
            "capacitors-e6.txt: line 2: \"100p\" isn't a resistance in whole milliohms, from 1m to 1000G\n",
        ),
    ] {
        let output = find_values(&format!("{table} capacitors-e6.txt 1000 0.7071 0.05 10 0.5"));
        assert_eq!(output.status.code(), Some(1));
        assert_eq!(String::from_utf8(output.stderr).unwrap(), message);
    }
}
