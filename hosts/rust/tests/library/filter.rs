//! Tests whole filters, against the impedances of the parts that they list.

use super::*;
use stet_sallenkey::{Family, Filter, FilterRequest, Stage};

const HALF_POWER_DB: f64 = -3.010299956639812;

fn search_filter(catalog: &Catalog, request: &FilterRequest) -> Filter {
    stet::block_on(catalog.search_filter(request)).unwrap()
}

fn filter_from(catalog: &Catalog, request: &FilterRequest, source: i64) -> Filter {
    stet::block_on(catalog.search_filter_with_source(request, source)).unwrap()
}

fn chebyshev(ripple_db: f64) -> Family {
    Family::Chebyshev { ripple_db }
}

fn loose(response: Response, family: Family, order: i64) -> FilterRequest {
    FilterRequest::with_defaults(response, family, order, 1e3, 1.0, f64::INFINITY, 0.5)
}

fn every_kind() -> Vec<FilterRequest> {
    let mut requests = Vec::new();
    for response in [LowPass, HighPass] {
        for family in [
            Family::Butterworth,
            Family::Bessel,
            chebyshev(0.01),
            chebyshev(3.0),
        ] {
            requests.extend((1..=10).map(|order| loose(response, family.clone(), order)));
        }
    }

    requests
}

/// Returns every kind with a perfect source, and the low-pass kinds with others too.
fn every_kind_and_source() -> Vec<(FilterRequest, i64)> {
    let mut requests = Vec::new();
    for kind in every_kind() {
        if kind.response == LowPass {
            requests.extend([600_000, 1_000_000_000].map(|source| (kind.clone(), source)));
        }
        requests.push((kind, 0));
    }

    requests
}

/// Returns the gain of each stage's first parts in a row. It uses none of the library's figures.
fn built_db(filter: &Filter, response: Response, source: i64, hertz: f64) -> f64 {
    let omega_rc = |r: i64, c: i64| TAU * hertz * r as f64 * c as f64 / 1e18;
    let stage_db = |(at, stage): (usize, &Stage)| {
        let source = if at == 0 { source } else { 0 };

        // These are the open-circuit voltage of what drives the stage, for 1 V at the output.
        let (real, imaginary) = match stage {
            Stage::FirstOrder { pairs, .. } => {
                let x = omega_rc(source + pairs[0].r_milliohms, pairs[0].c_femtofarads);
                (1.0, if response == LowPass { x } else { -1.0 / x })
            }
            Stage::SecondOrder { designs, .. } => {
                let parts = &designs[0].parts;
                let (r1, r2) = (source + parts.r1_milliohms, parts.r2_milliohms);
                let (c1, c2) = (parts.c1_femtofarads, parts.c2_femtofarads);
                let both = omega_rc(r1, c1) * omega_rc(r2, c2);
                match response {
                    LowPass => (1.0 - both, omega_rc(r1 + r2, c2)),
                    HighPass => (1.0 - 1.0 / both, -omega_rc(r1, c1 + c2) / both),
                }
            }
        };
        -20.0 * f64::hypot(real, imaginary).log10()
    };
    filter.stages.iter().enumerate().map(stage_db).sum()
}

/// Returns the gain of the stages' targets in a row.
fn targets_db(filter: &Filter, response: Response, hertz: f64) -> f64 {
    let ratio = |target_hz: f64| match response {
        LowPass => hertz / target_hz,
        HighPass => target_hz / hertz,
    };
    let stage_db = |stage: &Stage| match *stage {
        Stage::FirstOrder { target_hz, .. } => -20.0 * ratio(target_hz).hypot(1.0).log10(),
        Stage::SecondOrder {
            target_hz,
            target_q,
            ..
        } => {
            let x = ratio(target_hz);
            -20.0 * (1.0 - x * x).hypot(x / target_q).log10()
        }
    };
    filter.stages.iter().map(stage_db).sum()
}

/// Moves a frequency toward the stopband by a factor, or toward the passband by one below 1.
fn outward(hertz: f64, factor: f64, response: Response) -> f64 {
    match response {
        LowPass => hertz * factor,
        HighPass => hertz / factor,
    }
}

#[test]
fn the_figures_are_those_of_the_parts() {
    // One value to a decade misses the targets widely, so the gain can cross half power many times.
    for catalog in [supplied_catalog("e24", "e6"), wide_catalog(1, 1)] {
        for (mut request, source) in every_kind_and_source() {
            request.gains_at_hz = vec![1e9, 0.001, 999.0, 1e3, 999.0, 1_500.0];
            let response = request.response;
            let filter = filter_from(&catalog, &request, source);
            if source == 0 {
                assert_eq!(filter, search_filter(&catalog, &request));
            }

            let figures = filter.figures.as_ref().unwrap();
            let built = |hertz| built_db(&filter, response, source, hertz);
            let ideal = |hertz| targets_db(&filter, response, hertz);

            assert_eq!(figures.gains.len(), request.gains_at_hz.len());
            for (gain, &hertz) in figures.gains.iter().zip(&request.gains_at_hz) {
                assert_eq!(gain.frequency_hz, hertz);
                assert!((gain.gain_db - built(hertz)).abs() < 1e-9, "{request:?}");
                assert!((gain.ideal_db - ideal(hertz)).abs() < 1e-9, "{request:?}");
            }

            let beyond = |factor| built(outward(figures.half_power_hz, factor, response));
            assert!(beyond(1.0 - 1e-6) > HALF_POWER_DB, "{request:?}");
            for step in 0..10_000 {
                assert!(
                    beyond((1.0 + 1e-6) * 1.0005f64.powi(step)) < HALF_POWER_DB,
                    "{request:?}"
                );
            }

            let sampled = (1..=50_000)
                .map(|step| outward(request.cutoff_hz, step as f64 / 50_000.0, response))
                .map(|hertz| (built(hertz) - ideal(hertz)).abs())
                .fold(0.0, f64::max);
            assert!(
                (figures.deviation_db - sampled).abs() <= 0.001,
                "{request:?}"
            );
        }
    }
}

#[test]
fn each_stage_lists_what_a_single_search_does() {
    let catalog = supplied_catalog("e24", "e6");
    for (kind, source) in every_kind_and_source() {
        let whole = FilterRequest {
            tolerance: 0.02,
            max_spread: 50.0,
            max_gain_sensitivity: Some(4.0),
            max_results: 7,
            ..kind
        };
        let stages = filter_from(&catalog, &whole, source).stages;
        for (at, stage) in stages.into_iter().enumerate() {
            if let Stage::SecondOrder {
                target_hz,
                target_q,
                designs,
                ..
            } = stage
            {
                let single = Request {
                    max_gain_sensitivity: Some(4.0),
                    max_results: 7,
                    ..request(target_hz, target_q, 0.02, 50.0)
                };
                let expected = match at {
                    0 => search_from(&catalog, &single, whole.response, source),
                    _ => search(&catalog, &single, whole.response),
                };
                assert_eq!(designs, expected);
            }
        }
    }
}

#[test]
fn threads_that_share_a_catalog_get_the_filters_that_each_would_alone() {
    let catalog = supplied_catalog("e24", "e12");
    let requests: Vec<_> = every_kind().into_iter().step_by(9).collect();
    let alone: Vec<_> = requests
        .iter()
        .map(|r| search_filter(&catalog, r))
        .collect();

    thread::scope(|scope| {
        for (request, expected) in requests.iter().zip(&alone) {
            scope.spawn(|| assert_eq!(search_filter(&catalog, request), *expected));
        }
    });
}

#[test]
fn a_search_for_a_filter_yields_and_can_be_dropped() {
    // A search only yields once it has run for a millisecond. A first-order stage can get through
    // the widest real tables in less, so it's given about 100 times as many pairs.
    for (order, catalog) in [(1, wide_catalog(1_000, 1_000)), (10, widest_catalog())] {
        let request = FilterRequest {
            tolerance: 0.01,
            ..loose(HighPass, chebyshev(3.0), order)
        };
        let mut pending = Box::pin(catalog.search_filter(&request));
        assert!(poll_once(pending.as_mut()).is_pending());

        drop(pending);
        assert!(search_filter(&catalog, &request).figures.is_some());
    }
}

#[test]
fn a_first_order_stages_memory_goes_by_the_length_of_its_list() {
    // All of the 2.3 million pairs are within the tolerance, and would take 74 MB.
    let catalog = wide_catalog(192, 192);
    let request = FilterRequest {
        tolerance: f64::MAX,
        ..loose(LowPass, Family::Bessel, 1)
    };
    let limits = stet::Limits::new().memory(16 << 20);
    let filter = stet::block_on(limits.over(catalog.search_filter(&request))).unwrap();
    assert!(matches!(&filter.stages[..], [Stage::FirstOrder { pairs, .. }] if pairs.len() == 10));
}

#[test]
fn what_is_out_of_range_is_refused_by_name_and_what_is_at_its_end_is_not() {
    let catalog = supplied_catalog("e24", "e6");
    let ask = |order, ripple_db, cutoff_hz, gain_at_hz| {
        let request = FilterRequest {
            cutoff_hz,
            gains_at_hz: vec![1e3, gain_at_hz],
            ..loose(LowPass, chebyshev(ripple_db), order)
        };
        stet::block_on(catalog.search_filter(&request))
    };

    assert!(ask(1, 0.01, 1e9, 0.001).is_ok() && ask(10, 3.0, 0.001, 1e9).is_ok());
    for (outcome, name) in [
        (ask(0, 1.0, 1e3, 1e3), "order"),
        (ask(11, 1.0, 1e3, 1e3), "order"),
        (ask(4, 0.0, 1e3, 1e3), "ripple_db"),
        (ask(4, 3.01, 1e3, 1e3), "ripple_db"),
        (ask(4, f64::NAN, 1e3, 1e3), "ripple_db"),
        (ask(4, 1.0, 2e9, 1e3), "cutoff_hz"),
        (ask(4, 1.0, 0.0009, 1e3), "cutoff_hz"),
        (ask(4, 1.0, 1e3, 0.0), "gains_at_hz[1]"),
        (ask(4, 1.0, 1e3, f64::NAN), "gains_at_hz[1]"),
    ] {
        match outcome {
            Err(stet::Error::Call(error)) => {
                assert_eq!(error.kind, stet::ErrorKind::InvalidArgument);
                assert!(
                    error.to_string().contains(&format!("{name}: must be from")),
                    "{error}"
                );
            }
            other => panic!("{name} gave {other:?}"),
        }
    }
}

#[test]
fn a_bad_source_is_refused_with_the_reason_for_a_stage_and_for_a_filter() {
    let catalog = supplied_catalog("e24", "e6");
    let ask = |response, source| {
        let (single, whole) = (
            request(1e3, 0.7071, 0.05, 10.0),
            loose(response, Family::Bessel, 3),
        );
        [
            stet::block_on(catalog.search_with_source(&single, response, source)).err(),
            stet::block_on(catalog.search_filter_with_source(&whole, source)).err(),
        ]
    };

    let out_of_range = "source_milliohms: must be from 0 to 1 MΩ";
    let high_pass = "high-pass doesn't take a source resistance";
    for (response, source, reason) in [
        (LowPass, -1_000, out_of_range),
        (LowPass, -1, out_of_range),
        (LowPass, 1_000_000_001, out_of_range),
        (LowPass, i64::MAX, out_of_range),
        (HighPass, 1, high_pass),
        (HighPass, 50_000, high_pass),
    ] {
        for outcome in ask(response, source) {
            let Some(stet::Error::Call(error)) = outcome else {
                panic!("{source} gave {outcome:?}");
            };
            assert_eq!(error.kind, stet::ErrorKind::InvalidArgument);
            assert!(error.to_string().contains(reason), "{error}");
        }
    }

    assert!(matches!(ask(LowPass, 1_000_000_000), [None, None]));
    assert!(matches!(ask(HighPass, 0), [None, None]));
}
