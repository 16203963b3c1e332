//! Runs the caller as its user would.

mod common;

use common::{load, supplied_table, write_table, TABLES};
use std::ffi::OsStr;
use std::fs::{self, File};
use std::io;
use std::os::unix::{ffi::OsStrExt, process::CommandExt};
use std::path::Path;
use std::process::{Command, Output, Stdio};
use stet_sallenkey::{stet, Design, Family, FilterRequest, Request, Response, Stage};

/// Returns a command that runs the caller beside the supplied tables.
fn caller() -> Command {
    let mut command = Command::new(env!("CARGO_BIN_EXE_find-values"));
    command.current_dir(TABLES);
    command
}

fn find_values(args: &str) -> Output {
    caller().args(args.split(' ')).output().unwrap()
}

/// Runs the caller on tables at these paths, which may have spaces in them.
fn find_values_in(tables: &[String; 2], options: &str, request: &str) -> Output {
    let mut command = caller();
    command.args(options.split_whitespace()).args(tables);
    command.args(request.split(' ')).output().unwrap()
}

/// Returns the arguments for a request from the coarsest tables.
fn coarse(options: &str, shape: &str) -> String {
    format!("{options}resistors-e24.txt capacitors-e6.txt 1000 {shape} 0.05 10 0.5")
}

/// Runs a command line of each kind, with this word in place of each of its arguments in turn.
fn runs_with(word: &[u8]) -> Vec<Output> {
    let mut outputs = Vec::new();
    for line in [
        coarse("--source 600 ", "0.7071") + " 2",
        coarse("--high-pass --at 2000 ", "chebyshev:3:1"),
    ] {
        for at in 0..line.split(' ').count() {
            let mut args: Vec<_> = line.split(' ').map(OsStr::new).collect();
            args[at] = OsStr::from_bytes(word);
            outputs.push(caller().args(args).output().unwrap());
        }
    }

    outputs
}

/// Where a run's output, or its messages, may go.
#[derive(Clone, Copy, Debug, PartialEq)]
enum Sink {
    Reader,
    ClosedPipe,
    FullDisk,
    ReadOnlyFile,
}

impl Sink {
    const ALL: [Sink; 4] = [
        Sink::Reader,
        Sink::ClosedPipe,
        Sink::FullDisk,
        Sink::ReadOnlyFile,
    ];

    fn open(self) -> Stdio {
        match self {
            Sink::Reader => Stdio::piped(),
            Sink::ClosedPipe => io::pipe().unwrap().1.into(),
            Sink::FullDisk => File::create("/dev/full").unwrap().into(),
            Sink::ReadOnlyFile => File::open("/dev/null").unwrap().into(),
        }
    }
}

/// Checks that a run succeeded with no message, and returns what it printed.
fn answer(output: Output) -> String {
    assert!(
        output.status.success() && output.stderr.is_empty(),
        "{output:?}"
    );
    String::from_utf8(output.stdout).unwrap()
}

/// Returns the lines of an answer, with single spaces between their words.
fn answer_lines(output: Output) -> Vec<String> {
    let squeeze = |line: &str| line.split_whitespace().collect::<Vec<_>>().join(" ");
    answer(output).lines().map(squeeze).collect()
}

fn lines_of(args: &str) -> Vec<String> {
    answer_lines(find_values(args))
}

/// Checks that a run exited with 1 and printed only a message, which it returns.
fn refusal(output: Output) -> String {
    assert_eq!(output.status.code(), Some(1), "{output:?}");
    assert!(
        output.stdout.is_empty() && output.stderr.ends_with(b"\n"),
        "{output:?}"
    );
    String::from_utf8(output.stderr).unwrap()
}

/// Checks that a run was refused in one line, which includes this reason.
fn assert_refused(output: Output, reason: &str) {
    let said = refusal(output);
    assert!(
        said.lines().count() == 1 && said.contains(reason),
        "expected {reason:?}: {said}"
    );
}

/// Checks that a word is this figure, correctly rounded to at least so many significant digits.
fn assert_shows(word: &str, figure: f64, least_digits: usize) {
    let digits = word.replace('.', "").trim_start_matches('0').len();
    assert!(digits >= least_digits, "{figure} is shown as {word}");

    let places = word.split_once('.').map_or(0, |(_, after)| after.len());
    assert_eq!(word, format!("{figure:.places$}"));
}

/// Checks the rows that follow a list's heading against the library's designs.
fn assert_shows_designs(rows: &[String], designs: &[Design]) {
    assert!(!designs.is_empty() && rows.len() >= designs.len());
    for (row, design) in rows.iter().zip(designs) {
        let words: Vec<_> = row.split(' ').collect();
        assert_shows(words[4], design.cutoff_hz, 5);
        assert_shows(words[5], design.q, 4);
        if design.cutoff_hz >= 100.0 {
            assert_eq!(words[4], format!("{:.2}", design.cutoff_hz));
        }
        if design.q >= 0.1 {
            assert_eq!(words[5], format!("{:.4}", design.q));
        }
    }
}

#[test]
fn it_prints_the_best_designs() {
    let lines = lines_of("resistors-e96.txt capacitors-e12.txt 1000 0.7071 0.01 10 0.5");
    assert_eq!(lines.len(), 6);
    assert_eq!(
        lines[1],
        "3.4k 19.1k 39n 10n 1000.07 0.7073 0.036% 0.349 -0.349 0.500 -0.500 0.589"
    );
}

#[test]
fn it_prints_what_the_readme_shows() {
    let readme = include_str!("../../../README.md");
    for args in [
        "resistors-e96.txt capacitors-e12.txt 1000 0.7071 0.01 10 0.5",
        "--at 2000 resistors-e96.txt capacitors-e12.txt 1000 bessel:3 0.01 10 0.5",
        "--source 600 resistors-e96.txt capacitors-e12.txt 1000 0.7071 0.01 10 0.5",
    ] {
        let printed = answer(find_values(args));
        assert!(readme.contains(&format!("```text\n{printed}```")), "{args}");
    }
}

#[test]
fn it_says_when_there_are_none() {
    let output = find_values("resistors-e24.txt capacitors-e6.txt 1000 0.7071 0.05 10 0.5 0.4");
    assert_eq!(answer(output), "No design meets those limits.\n");
}

#[test]
fn it_names_a_table_that_it_cannot_use() {
    for (table, message) in [
        ("gone.txt", "gone.txt: no such file or folder\n"),
        (
            "capacitors-e6.txt",
            "capacitors-e6.txt: line 2: \"100p\" isn't a resistance in whole milliohms, from 1m to 1000G\n",
        ),
    ] {
        let output = find_values(&format!("{table} capacitors-e6.txt 1000 0.7071 0.05 10 0.5"));
assert_eq!(refusal(output), message);
    }
}

#[test]
fn it_prints_high_pass_designs() {
    let lines =
        lines_of("--high-pass resistors-e96.txt capacitors-e12.txt 1000 0.7071 0.01 10 0.5");
    assert_eq!(lines.len(), 6);
    assert!(lines[1].starts_with("3.01k 18.2k 68n 6.8n "));
    assert!(lines[3].starts_with("7.5k 15k 15n 15n "));
}

#[test]
fn a_limit_on_gain_sensitivity_changes_the_best_high_pass_design() {
    let args = "--high-pass resistors-e24.txt capacitors-e12.txt 80 0.7071 0.01 10 0.5";
    assert!(lines_of(args)[1].starts_with("1.8k 3.9k 1u 560n "));

    let lines = lines_of(&format!("{args} 0.6"));
    assert_eq!(lines.len(), 6);
    assert_eq!(
        lines[1],
        "5.1k 20k 470n 82n 80.272 0.7043 0.739% -0.500 0.500 -0.351 0.351 0.583"
    );
}

#[test]
fn an_even_chebyshev_high_pass_has_gains_above_0_db() {
    let lines = lines_of(
        "--high-pass --at 54 --at 130 resistors-e24.txt capacitors-e12.txt \
         50 chebyshev:4:2 0.03 100 0.5",
    );
    let blocks: Vec<_> = lines.split(String::is_empty).collect();
    assert!(blocks[0][2].starts_with("8.2k 39k 150n 47n "));
    assert!(blocks[1][2].starts_with("7.5k 680k 56n 33n "));
    assert_eq!(
        blocks[2][1..],
        [
            "Gain at 54 Hz: 2.033 dB (ideal 1.999)",
            "Gain at 130 Hz: 2.005 dB (ideal 2.000)",
            "Half power: 47.50920 Hz",
            "Deviation: 0.075 dB",
        ]
    );
}

#[test]
fn a_first_order_filter_lists_only_the_pairs_that_are_within_the_tolerance() {
    let lines =
        lines_of("--high-pass --at 0.05 resistors-e24.txt capacitors-e6.txt 0.5 bessel:1 0.05 1 0");
    let blocks: Vec<_> = lines.split(String::is_empty).collect();
    assert_eq!(
        blocks[0][2..],
        [
            "470k 680n 0.4979817 -0.404%",
            "680k 470n 0.4979817 -0.404%",
            "330k 1u 0.4822877 -3.542%",
            "1M 330n 0.4822877 -3.542%",
        ]
    );
    assert_eq!(blocks[1][1], "Gain at 0.05 Hz: -20.008 dB (ideal -20.043)");
}

#[test]
fn it_prints_a_high_pass_filters_gains_in_the_order_asked() {
    let lines = lines_of(
        "--at 2000 --high-pass --at 500 resistors-e24.txt capacitors-e12.txt \
         1000 chebyshev:5:1 0.02 150 0.5",
    );
    assert_eq!(
        lines[lines.len() - 4..],
        [
            "Gain at 2000 Hz: -0.298 dB (ideal -0.272)",
            "Gain at 500 Hz: -45.346 dB (ideal -45.306)",
            "Half power: 967.9583 Hz",
            "Deviation: 0.091 dB",
        ]
    );
}

#[test]
fn it_says_which_stages_have_no_design() {
    assert_eq!(
        lines_of("resistors-e24.txt capacitors-e6.txt 1e9 butterworth:3 0.01 10 0.5"),
        [
            "Stage 1: 1000000000 Hz, first order",
            "No pair is within that tolerance.",
            "",
            "Stage 2: 1000000000 Hz, Q 1.00000, least spread 4.000",
            "No design meets those limits.",
            "",
            "A stage has no design, so there are no figures for the whole filter.",
        ]
    );
}

#[test]
fn it_says_what_is_wrong_with_a_request() {
    for (options, shape, reason) in [
        ("", "high", "\"high\" isn't a number"),
        ("", "bessel:2.5", "\"2.5\" isn't an order"),
        ("", "bessel:11", "order: must be from 1 to 10"),
        ("--at 1k ", "bessel:2", "\"1k\" isn't a number"),
    ] {
        assert_refused(find_values(&coarse(options, shape)), reason);
    }
}

#[test]
fn it_shows_the_usage_for_a_command_line_that_has_the_wrong_form() {
    for args in [
        coarse("", "chebyshev:4"),
        coarse("", "elliptic:4"),
        coarse("--at 50 ", "0.7071"),
        "resistors-e96.txt capacitors-e12.txt 1000 0.7071 0.01 10 0.5 --source 600".to_string(),
    ] {
        assert!(refusal(find_values(&args)).starts_with("usage: "), "{args}");
    }

    assert!(refusal(caller().output().unwrap()).starts_with("usage: "));
}

#[test]
fn a_bad_number_is_reported_before_a_missing_table_and_a_bad_request_after() {
    let missing = "gone.txt: no such file or folder\n";
    for (options, request, message) in [
        ("", "1k 0.7071 0.01", "\"1k\" isn't a number\n"),
        ("", "1000 0.7071 -1", missing),
        ("--at 50 ", "1000 0.7071 0.01", missing),
    ] {
        let args = format!("{options}gone.txt capacitors-e12.txt {request} 10 0.5");
        assert_eq!(refusal(find_values(&args)), message);
    }
}

#[test]
fn it_allows_for_a_source() {
    let lines =
        lines_of("--source 600 resistors-e24.txt capacitors-e12.txt 1000 0.7071 0.01 10 0.5 0.9");
    assert!(lines[1].starts_with("1.2k 3k 100n 47n 999.02 0.7062 0.230% "));
    assert!(lines[2].starts_with("2.4k 12k 47n 15n "));
    assert!(lines[3].starts_with("180k 300k 1n 470p "));

    let lines = lines_of(
        "--at 2000 --source 600 resistors-e96.txt capacitors-e12.txt 1000 bessel:3 0.01 10 0.5",
    );
    assert!(lines[2].starts_with("1.96k 47n 1322.764 "));
    assert!(lines.contains(&"Gain at 2000 Hz: -12.011 dB (ideal -12.000)".to_string()));
}

#[test]
fn a_whole_filter_from_a_source_may_have_the_larger_resistor_first() {
    let lines = lines_of(
        "--source 600 --at 2000 resistors-e96.txt capacitors-e12.txt \
         1000 butterworth:2 0.01 10 0.5",
    );
    let blocks: Vec<_> = lines.split(String::is_empty).collect();
    assert!(blocks[0][2].starts_with("21k 11.5k 15n 6.8n "));
    assert_eq!(blocks[1][1], "Gain at 2000 Hz: -12.306 dB (ideal -12.304)");
    assert_eq!(blocks[1][2], "Half power: 999.9959 Hz");
}

#[test]
fn of_two_sources_the_later_counts() {
    let request = "resistors-e96.txt capacitors-e12.txt 1000 0.7071 0.01 10 0.5";
    let printed = |options| answer(find_values(&format!("{options} {request}")));
    assert_eq!(printed("--source 50 --source 600"), printed("--source 600"));
    assert_eq!(
        printed("--source 600 --source 0 --high-pass"),
        printed("--high-pass")
    );
}

#[test]
fn a_source_of_zero_changes_nothing() {
    for response in ["", "--high-pass "] {
        for shape in ["0.7071", "butterworth:3"] {
            for zero in ["0", "-0", "0.0000", "0e-9"] {
                assert_eq!(
                    lines_of(&coarse(&format!("--source {zero} {response}"), shape)),
                    lines_of(&coarse(response, shape))
                );
            }
        }
    }
}

#[test]
fn a_source_is_read_to_the_milliohm() {
    // With 1 milliohm and 1 farad, the frequency shows just what the source was taken to be.
    let tables = [write_table("1m"), write_table("1")];

    for (ohms, milliohms) in [
        ("0.001", 1.0),
        ("1.001", 1_001.0),
        ("+.05", 50.0),
        ("600.000000", 600_000.0),
        ("1500E-3", 1_500.0),
        ("0.0005e1", 5.0),
        ("1000000", 1e9),
        ("1e6", 1e9),
    ] {
        let option = format!("--source {ohms}");
        let lines = answer_lines(find_values_in(
            &tables,
            &option,
            "1000 butterworth:1 1 10 0.5",
        ));
        let row: Vec<_> = lines[2].split(' ').collect();
        let expected_hz = 1e3 / (std::f64::consts::TAU * (1.0 + milliohms));
        let error = row[2].parse::<f64>().unwrap() / expected_hz - 1.0;
        assert!(error.abs() < 1e-6, "{ohms}: {row:?}");
    }
}

#[test]
fn it_says_what_is_wrong_with_a_source() {
    let out_of_range = "source_milliohms: must be from 0 to 1 MΩ";
    let not_whole = "isn't a whole number of milliohms";
    let high_pass = "high-pass doesn't take a source resistance";
    for (option, reason) in [
        ("-1", out_of_range),
        ("-0.001", out_of_range),
        ("1000000.001", out_of_range),
        ("1e30", out_of_range),
        ("inf", out_of_range),
        ("0.0005", not_whole),
        ("5e-4", not_whole),
        ("600.00000000000000000001", not_whole),
        ("1e-400", not_whole),
        ("NaN", not_whole),
        ("1k", "\"1k\" isn't a number"),
        ("50 --high-pass", high_pass),
        ("0.001 --high-pass", high_pass),
    ] {
        for shape in ["0.7071", "butterworth:3"] {
            let output = find_values(&coarse(&format!("--source {option} "), shape));
            assert_refused(output, reason);
        }
    }
}

#[test]
fn it_shows_a_cutoff_of_a_few_millihertz() {
    let tables = [write_table("6.8M 10M"), write_table("3.3u 6.8u")];
    for (shape, headings) in [("0.7071", 1), ("butterworth:2", 2)] {
        let request = format!("0.004 {shape} 0.02 10 0.5");
        let lines = answer_lines(find_values_in(&tables, "", &request));
        let rows = lines[headings..].split(String::is_empty).next().unwrap();
        assert_eq!(rows.len(), 1);
        assert!(
            rows[0].starts_with("6.8M 10M 6.8u 3.3u 0.0040743 0.7046 "),
            "{rows:?}"
        );
    }
}

#[test]
fn it_shows_the_largest_parts_and_their_cutoff() {
    let tables = [write_table("1000G"), write_table("1")];
    let lines = answer_lines(find_values_in(&tables, "", "1.6e-13 0.5 0.01 1 0.5"));
    assert_eq!(lines.len(), 2);
    assert!(lines[1].starts_with("1000G 1000G 1000m 1000m 0.00000000000015915 0.5000 0.528% "));
}

#[test]
fn it_shows_a_low_cutoff_and_a_low_q_from_the_supplied_tables() {
    for (request, row) in [
        ("0.345 0.7071 0.01 10", "523k 866k 1u 470n 0.34495 0.7067 "),
        (
            "1000 0.00134 0.01 inf",
            "2.15k 210k 100p 560n 1000.92 0.001338 ",
        ),
    ] {
        let lines = lines_of(&format!(
            "resistors-e96.txt capacitors-e12.txt {request} 0.5"
        ));
        assert!(lines[1].starts_with(row), "{}", lines[1]);
    }
}

#[test]
fn every_cutoff_and_q_that_it_prints_is_the_designs_own() {
    // Values are drawn evenly over all 15 decades that a table allows.
    let mut state = 1_u64;
    let mut draw = || {
        state = state.wrapping_mul(6364136223846793005).wrapping_add(1);
        10_f64.powf(15.0 * state as f64 / u64::MAX as f64).round()
    };

    let extremes = [[1.0; 4], [1e15; 4], [1.0, 1e15, 1.0, 1e15]];
    let drawn = (0..100).map(|_| [draw(), draw(), draw(), draw()]);
    for [r1, r2, c1, c2] in drawn.chain(extremes) {
        let tables = [
            write_table(&format!("{r1}m {r2}m")),
            write_table(&format!("{c1}e-15 {c2}e-15")),
        ];
        let catalog = load(&tables[0], &tables[1]);
        for (option, response) in [("", Response::LowPass), ("--high-pass", Response::HighPass)] {
            // Every choice of parts meets these limits.
            let (tolerance, spread) = (1e300, f64::INFINITY);
            let printed = |shape| {
                let request = format!("1 {shape} 1e300 inf 0.5");
                answer_lines(find_values_in(&tables, option, &request))
            };

            let single = Request {
                max_results: 5,
                ..Request::with_defaults(1.0, 0.01, tolerance, spread, 0.5)
            };
            let designs = stet::block_on(catalog.search_with_source(&single, response, 0));
            assert_shows_designs(&printed("0.01")[1..], &designs.unwrap());

            let family = Family::Bessel;
            let whole = FilterRequest {
                max_results: 5,
                ..FilterRequest::with_defaults(response, family, 3, 1.0, tolerance, spread, 0.5)
            };
            let filter = stet::block_on(catalog.search_filter(&whole)).unwrap();
            let lines = printed("bessel:3");
            for (stage, block) in filter.stages.iter().zip(lines.split(String::is_empty)) {
                match stage {
                    Stage::FirstOrder { pairs, .. } => {
                        for (at, pair) in pairs.iter().enumerate() {
                            let word = block[2 + at].split(' ').nth(2).unwrap();
                            assert_shows(word, pair.frequency_hz, 5);
                        }
                    }
                    Stage::SecondOrder { designs, .. } => {
                        assert_shows_designs(&block[2..], designs)
                    }
                }
            }
        }
    }
}

#[test]
fn a_full_disk_is_reported_and_a_closed_pipe_is_not() {
    for shape in ["0.7071", "bessel:3"] {
        let args = format!("resistors-e96.txt capacitors-e12.txt 1000 {shape} 0.01 10 0.5");
        let run = |out: Sink| caller().args(args.split(' ')).stdout(out.open()).output();
        assert_refused(run(Sink::FullDisk).unwrap(), "No space left");

        let output = run(Sink::ClosedPipe).unwrap();
        assert_eq!((output.status.code(), output.stderr), (Some(0), vec![]));
    }
}

#[test]
fn its_exit_code_is_right_wherever_its_output_and_its_messages_go() {
    // These are each kind of answer, with one that overflows any buffer, and each kind of refusal.
    let answered = [
        coarse("", "0.7071"),
        coarse("", "500"),
        coarse("", "bessel:3"),
        coarse("", "chebyshev:9:3"),
        coarse(&"--at 2000 ".repeat(3_000), "bessel:3"),
    ];
    let refused = [
        coarse("--help ", "x y"),
        coarse("", "high"),
        coarse("", "bessel:11"),
        "gone.txt gone.txt 1000 0.7071 0.05 10 0.5".to_string(),
    ];

    for args in answered.iter().chain(&refused) {
        let usual = find_values(args);
        assert_eq!(usual.status.success(), answered.contains(args));

        for (out, err) in Sink::ALL
            .into_iter()
            .flat_map(|out| Sink::ALL.map(|err| (out, err)))
        {
            let mut command = caller();
            command
                .args(args.split(' '))
                .stdout(out.open())
                .stderr(err.open());
            let output = command.output().unwrap();
            let case = format!("{args:.80} to {out:?} and {err:?}");

            let is_lost = usual.status.success() && !matches!(out, Sink::Reader | Sink::ClosedPipe);
            let code = if is_lost {
                Some(1)
            } else {
                usual.status.code()
            };
            assert_eq!(output.status.code(), code, "{case}");
            if out == Sink::Reader {
                assert_eq!(output.stdout, usual.stdout, "{case}");
            }
            if err == Sink::Reader && is_lost {
                assert_refused(output, "can't write the output");
            } else if err == Sink::Reader {
                assert_eq!(output.stderr, usual.stderr, "{case}");
            }
        }
    }
}

#[test]
fn a_table_whose_name_is_not_utf8_is_refused() {
    let rest = "capacitors-e12.txt 1000 0.7071 0.01 10 0.5";
    let run = |name: &[u8]| {
        let path = Path::new(env!("CARGO_TARGET_TMPDIR")).join(OsStr::from_bytes(name));
        fs::copy(supplied_table("resistors-e24"), &path).unwrap();
        caller().arg(path).args(rest.split(' ')).output().unwrap()
    };

    assert_refused(run(b"widerst\xe4nde.txt"), "widerst");
    assert_eq!(
        run("widerstände.txt".as_bytes()),
        find_values(&format!("resistors-e24.txt {rest}"))
    );
}

#[test]
fn any_argument_that_is_not_utf8_is_shown_and_refused() {
    // A stray byte, a character that's cut short, an overlong one, a surrogate, and line endings.
    let flaws: [&[u8]; 5] = [
        b"\xff",
        b"\xe2\x82",
        b"\xc0\xaf",
        b"\xed\xa0\x80",
        b"\n\x80\r\n",
    ];
    for flaw in flaws {
        for output in runs_with(&["før".as_bytes(), flaw, b"after"].concat()) {
            assert_refused(output.clone(), "før");
            assert_refused(output, "after");
        }
    }
}

#[test]
fn any_other_argument_is_answered_or_refused() {
    let numbers =
        "0 -0 -1 5e-324 1e-300 1e300 1.7976931348623157e308 inf -inf NaN 1e99999999999999999999";
    let others = "- -- . e : :: é \n bessel: bessel:-9223372036854775808 chebyshev:1:NaN --at";
    let long = "9".repeat(100_000);
    for word in numbers
        .split(' ')
        .chain(others.split(' '))
        .chain(["", &long])
    {
        for output in runs_with(word.as_bytes()) {
            if output.status.success() {
                assert!(!answer(output).is_empty(), "{word:.40}");
            } else {
                refusal(output);
            }
        }
    }
}

#[test]
fn the_callers_own_name_need_not_be_utf8() {
    let args = coarse("", "0.7071");
    let mut command = caller();
    command
        .arg0(OsStr::from_bytes(b"find-\xff"))
        .args(args.split(' '));
    assert_eq!(command.output().unwrap(), find_values(&args));
}
