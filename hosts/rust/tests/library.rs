//! Tests the built library, with real files and real threads.

mod common;
#[path = "library/filter.rs"]
mod filter;

use common::{supplied_catalog, supplied_table, wide_catalog, widest_catalog};
use std::f64::consts::TAU;
use std::future::{poll_fn, Future};
use std::pin::Pin;
use std::task::Poll;
use std::thread;
use stet_sallenkey::{stet, Catalog, Design, LoadError, Parts, Request, Response, SystemFsError};
use Response::{HighPass, LowPass};

fn search(catalog: &Catalog, request: &Request, response: Response) -> Vec<Design> {
    match response {
        LowPass => stet::block_on(catalog.search(request)).unwrap(),
        HighPass => stet::block_on(catalog.search_high_pass(request)).unwrap(),
    }
}

fn search_from(
    catalog: &Catalog,
    request: &Request,
    response: Response,
    source: i64,
) -> Vec<Design> {
    stet::block_on(catalog.search_with_source(request, response, source)).unwrap()
}

fn poll_once<F: Future>(mut future: Pin<&mut F>) -> Poll<F::Output> {
    stet::block_on(poll_fn(|context| {
        Poll::Ready(future.as_mut().poll(context))
    }))
}

fn request(cutoff_hz: f64, q: f64, tolerance: f64, max_spread: f64) -> Request {
    Request::with_defaults(cutoff_hz, q, tolerance, max_spread, 0.5)
}

/// Returns the parts' combined error, or none if they break a limit. It uses the textbook's
/// formulas, and nothing of the library's.
fn textbook_error(
    parts: &Parts,
    request: &Request,
    response: Response,
    source: i64,
) -> Option<f64> {
    let spread = |a: i64, b: i64| a.max(b) as f64 / a.min(b) as f64;
    let (r1, r2) = (
        (parts.r1_milliohms + source) as f64 / 1e3,
        parts.r2_milliohms as f64 / 1e3,
    );
    let (c1, c2) = (
        parts.c1_femtofarads as f64 / 1e15,
        parts.c2_femtofarads as f64 / 1e15,
    );
    let root = (r1 * r2 * c1 * c2).sqrt();
    let (q, gain_sensitivity) = match response {
        LowPass => {
            let q = root / (c2 * (r1 + r2));
            (q, q * q * (1.0 + r1 / r2))
        }
        HighPass => {
            let q = root / (r1 * (c1 + c2));
            (q, q * q * (1.0 + c2 / c1))
        }
    };
    let cutoff_error = (1.0 / (TAU * root) / request.cutoff_hz - 1.0).abs();
    let q_error = (q / request.q - 1.0).abs();

    // A Q can be exactly at the tolerance, where this function's own rounding mustn't decide.
    let is_allowed = cutoff_error <= request.tolerance
        && q_error <= request.tolerance + 1e-14
        && spread(parts.r1_milliohms, parts.r2_milliohms) <= request.max_spread
        && spread(parts.c1_femtofarads, parts.c2_femtofarads) <= request.max_spread
        && request.max_sensitivity >= 0.5
        && gain_sensitivity <= request.max_gain_sensitivity.unwrap_or(f64::INFINITY);
    is_allowed.then_some(cutoff_error + q_error)
}

fn assert_keeps_the_rules(
    catalog: &Catalog,
    request: &Request,
    response: Response,
    source: i64,
    designs: &[Design],
) {
    let resistors = catalog.resistors_milliohms().unwrap();
    let capacitors = catalog.capacitors_femtofarads().unwrap();
    assert!(designs.is_sorted_by_key(|design| design.combined_error));

    // The order is strict, and the same parts have the same error, so this rules out a repeat too.
    let rank = |design: &Design| {
        let parts = &design.parts;
        let resistors = (parts.r1_milliohms, parts.r2_milliohms);
        let capacitors = (parts.c1_femtofarads, parts.c2_femtofarads);
        (design.combined_error, resistors, capacitors)
    };
    assert!(designs.is_sorted_by(|a, b| rank(a) < rank(b)));

    for design in designs {
        let parts = &design.parts;
        match response {
            LowPass => assert!(source > 0 || parts.r1_milliohms <= parts.r2_milliohms),
            HighPass => assert!(parts.c2_femtofarads <= parts.c1_femtofarads),
        }
        assert!(resistors.contains(&parts.r1_milliohms) && resistors.contains(&parts.r2_milliohms));
        assert!(capacitors.contains(&parts.c1_femtofarads));
        assert!(capacitors.contains(&parts.c2_femtofarads));

        let error = textbook_error(parts, request, response, source)
            .expect("the design is within every limit");
        assert!((error - design.combined_error).abs() < 1e-12, "{design:?}");
    }
}

/// Returns the errors of all the allowed designs, smallest first. A circuit and the one with its
/// resistors swapped, or for high-pass its capacitors, count once, and are allowed if either is.
/// With a source, they're different filters, so each counts.
fn every_error(catalog: &Catalog, request: &Request, response: Response, source: i64) -> Vec<f64> {
    let resistors = catalog.resistors_milliohms().unwrap();
    let capacitors = catalog.capacitors_femtofarads().unwrap();
    let (swappable, others) = match response {
        LowPass => (resistors, capacitors),
        HighPass => (capacitors, resistors),
    };

    let mut errors = Vec::new();
    for (at, &a) in swappable.iter().enumerate() {
        for &b in &swappable[at..] {
            for &x in &others {
                for &y in &others {
                    let error = |first, second| {
                        let (r1_milliohms, r2_milliohms, c1_femtofarads, c2_femtofarads) =
                            match response {
                                LowPass => (first, second, x, y),
                                HighPass => (x, y, first, second),
                            };
                        let parts = Parts {
                            r1_milliohms,
                            r2_milliohms,
                            c1_femtofarads,
                            c2_femtofarads,
                        };
                        textbook_error(&parts, request, response, source)
                    };
                    if source > 0 && a != b {
                        errors.extend(error(a, b).into_iter().chain(error(b, a)));
                    } else {
                        errors.extend(error(a, b).or(error(b, a)));
                    }
                }
            }
        }
    }

    errors.sort_by(f64::total_cmp);
    errors
}

fn assert_finds_what_the_textbook_does(response: Response, source: i64) {
    let catalog = supplied_catalog("e24", "e12");
    for base in [
        request(1_000.0, 0.7071, 0.01, 10.0),
        request(50.0, 0.5412, 0.02, 1.2),
        request(20_000.0, 1.3066, 0.05, 22.0),
        request(440.0, 5.0, 0.1, f64::INFINITY),
        Request {
            max_gain_sensitivity: Some(0.777),
            ..request(3_400.0, 0.7071, 0.03, 10.0)
        },
    ] {
        let expected = every_error(&catalog, &base, response, source);
        assert!(!expected.is_empty(), "{base:?}");

        for max_results in [1, 25, i64::MAX] {
            let request = Request {
                max_results,
                ..base.clone()
            };
            let designs = search_from(&catalog, &request, response, source);
            if source == 0 {
                assert_eq!(designs, search(&catalog, &request, response));
            }

            assert_keeps_the_rules(&catalog, &request, response, source, &designs);
            assert_eq!(
                designs.len(),
                expected.len().min(max_results as usize),
                "{request:?}"
            );
            for (design, error) in designs.iter().zip(&expected) {
                assert!((design.combined_error - error).abs() < 1e-12, "{request:?}");
            }
        }
    }
}

#[test]
fn a_low_pass_search_finds_what_trying_everything_does() {
    assert_finds_what_the_textbook_does(LowPass, 0);
}

#[test]
fn a_high_pass_search_finds_what_trying_everything_does() {
    assert_finds_what_the_textbook_does(HighPass, 0);
}

#[test]
fn a_search_with_a_source_finds_what_trying_everything_does() {
    for source in [1, 600_000, 10_000_000] {
        assert_finds_what_the_textbook_does(LowPass, source);
    }
}

#[test]
fn a_list_with_room_for_every_design_begins_as_a_short_one_does() {
    let catalog = supplied_catalog("e96", "e12");
    let [short, all] = [5, 1_000_000].map(|max_results| {
        let request = Request {
            max_results,
            ..request(1e3, 0.7071, 0.01, 10.0)
        };
        search(&catalog, &request, LowPass)
    });
    assert_eq!(all.len(), 487);
    assert_eq!(all[..5], short);

    let last = Parts {
        r1_milliohms: 169_000_000,
        r2_milliohms: 665_000_000,
        c1_femtofarads: 820_000,
        c2_femtofarads: 270_000,
    };
    assert_eq!(all[486].parts, last);
}

#[test]
fn threads_that_share_a_catalog_get_what_each_would_alone() {
    let catalog = supplied_catalog("e96", "e12");
    let requests: Vec<_> = (1..=8)
        .map(|n| request(500.0 * n as f64, 0.8, 0.02, 10.0))
        .collect();
    let one_thread = || stet::Limits::new().loop_threads(1);
    let alone: Vec<_> = requests
        .iter()
        .map(|r| one_thread().run(|| search(&catalog, r, LowPass)))
        .collect();

    thread::scope(|scope| {
        for (request, expected) in requests.iter().zip(&alone) {
            assert_eq!(expected.len(), 10);
            scope.spawn(|| assert_eq!(search(&catalog, request, LowPass), *expected));
        }
    });
}

#[test]
fn threads_with_different_sources_get_what_each_would_alone() {
    let catalog = supplied_catalog("e96", "e12");
    let request = request(1e3, 0.8, 0.02, 10.0);
    let from = |source| search_from(&catalog, &request, LowPass, source);
    let alone = [0, 50_000, 600_000, 10_000_000].map(|source| (source, from(source)));

    thread::scope(|scope| {
        for (source, expected) in &alone {
            scope.spawn(|| assert_eq!(from(*source), *expected));
        }
    });
}

#[test]
fn the_widest_tables_are_searched_even_with_no_real_limits() {
    let catalog = widest_catalog();
    assert_eq!(catalog.resistors_milliohms().unwrap().len(), 1344);
    assert_eq!(catalog.capacitors_femtofarads().unwrap().len(), 216);

    for (tolerance, max_spread, source) in
        [(0.01, 10.0, 1_000_000_000), (10.0, f64::INFINITY, 600_000)]
    {
        let request = Request {
            max_results: 1000,
            ..request(1e3, 0.7071, tolerance, max_spread)
        };
        for response in [LowPass, HighPass] {
            let designs = search(&catalog, &request, response);
            assert_eq!(designs.len(), 1000);
            assert_keeps_the_rules(&catalog, &request, response, 0, &designs);
        }

        let designs = search_from(&catalog, &request, LowPass, source);
        assert_eq!(designs.len(), 1000);
        assert_keeps_the_rules(&catalog, &request, LowPass, source, &designs);
    }
}

#[test]
fn a_long_list_from_the_widest_tables_fits_in_memory() {
    let catalog = widest_catalog();
    let request = Request {
        max_results: 20_000,
        ..request(1e3, 0.7071, 1.0, f64::INFINITY)
    };
    let limits = stet::Limits::new().memory(128 << 20);
    let designs = stet::block_on(limits.over(catalog.search(&request))).unwrap();
    assert_eq!(designs.len(), 20_000);
    assert_keeps_the_rules(&catalog, &request, LowPass, 0, &designs);
}

#[test]
fn memory_goes_by_the_length_of_the_list_and_not_by_the_tables() {
    for (resistors, capacitors) in [(48, 3), (24, 12), (12, 48)] {
        let catalog = wide_catalog(resistors, capacitors);
        for tolerance in [0.1, 1.0, 1e9] {
            for max_results in [10, 1_000, 10_000] {
                let request = Request {
                    max_results: max_results as i64,
                    ..request(1e3, 0.7071, tolerance, f64::INFINITY)
                };
                let allowed = (48 << 20) + 64 * max_results * size_of::<Design>();
                let limits = stet::Limits::new().memory(allowed as _);
                let outcome = stet::block_on(limits.over(catalog.search(&request)));
                assert!(outcome.is_ok(), "{capacitors}, {request:?}: {outcome:?}");
            }
        }
    }
}

#[test]
fn a_sensitivity_that_nothing_meets_is_answered_without_a_search() {
    let catalog = widest_catalog();
    let request = Request {
        max_sensitivity: 0.4,
        ..request(1e3, 0.7071, 5.0, f64::INFINITY)
    };
    let mut pending = Box::pin(catalog.search(&request));
    assert!(matches!(poll_once(pending.as_mut()), Poll::Ready(Ok(designs)) if designs.is_empty()));
}

#[test]
fn a_long_search_yields_and_can_be_dropped() {
    let catalog = widest_catalog();
    let request = request(1e3, 0.7071, 0.01, f64::INFINITY);
    let mut pending = Box::pin(catalog.search(&request));
    assert!(poll_once(pending.as_mut()).is_pending());

    drop(pending);
    assert_eq!(search(&catalog, &request, LowPass).len(), 10);
}

#[test]
fn a_request_that_makes_no_sense_is_rejected() {
    let catalog = supplied_catalog("e24", "e6");
    let good = || request(1_000.0, 0.7071, 0.05, 10.0);
    for bad in [
        Request {
            cutoff_hz: 0.0,
            ..good()
        },
        Request {
            cutoff_hz: f64::INFINITY,
            ..good()
        },
        Request {
            q: f64::NAN,
            ..good()
        },
        Request {
            tolerance: -0.01,
            ..good()
        },
        Request {
            max_spread: 0.9,
            ..good()
        },
        Request {
            max_spread: f64::NAN,
            ..good()
        },
        Request {
            max_sensitivity: f64::NAN,
            ..good()
        },
        Request {
            max_gain_sensitivity: Some(-1.0),
            ..good()
        },
        Request {
            max_results: 0,
            ..good()
        },
    ] {
        match stet::block_on(catalog.search(&bad)) {
            Err(stet::Error::Call(error)) => {
                assert_eq!(error.kind, stet::ErrorKind::InvalidArgument)
            }
            other => panic!("{bad:?} gave {other:?}"),
        }
    }
}

#[test]
fn a_missing_table_arrives_as_a_load_error() {
    let (resistors, gone) = ([supplied_table("resistors-e24")], [supplied_table("gone")]);
    match stet::block_on(Catalog::load(&resistors, &gone)) {
        Err(stet::Error::Failed(LoadError::Unreadable { path, reason })) => {
            assert_eq!((&path, reason), (&gone[0], SystemFsError::Missing));
        }
        other => panic!("{:?}", other.err()),
    }
}
