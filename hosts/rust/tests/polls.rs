//! Tests that a search never holds its thread for long. These are timed, so they have a program of
//! their own, and run one at a time.

mod common;

use common::{load, supplied_table, widest_catalog, write_table};
use std::future::{poll_fn, Future};
use std::sync::mpsc::{self, RecvTimeoutError};
use std::sync::{Arc, Mutex};
use std::task::Poll;
use std::thread;
use std::time::{Duration, Instant};
use stet_sallenkey::{stet, Catalog, Family, FilterRequest, Parts, Request, Response};
use Response::{HighPass, LowPass};

static ONE_AT_A_TIME: Mutex<()> = Mutex::new(());

/// Loads every multiple of 10 ohms up to 1M, with the supplied E12 capacitors.
fn decade_box() -> Catalog {
    let resistors: String = (1..=100_000).map(|n| format!("{n}0\n")).collect();
    load(&write_table(&resistors), &supplied_table("capacitors-e12"))
}

/// Polls a search for this long or until it ends, and drops it. Each poll, and the drop, has to
/// take under a second. Another thread does the polling, so that a poll of hours fails at once.
fn assert_can_be_dropped<F: Future<Output = ()>>(
    name: &str,
    polling: Duration,
    search: impl FnOnce() -> F + Send + 'static,
) {
    let _turn = ONE_AT_A_TIME.lock();
    let (sender, polls) = mpsc::channel();
    let poller = thread::spawn(move || {
        let started = Instant::now();
        let mut pending = Box::pin(search());
        stet::block_on(poll_fn(|context| {
            let outcome = pending.as_mut().poll(context);
            if sender.send(()).is_err() || started.elapsed() > polling {
                return Poll::Ready(());
            }
            outcome
        }));
        drop(pending);
    });

    loop {
        match polls.recv_timeout(Duration::from_secs(1)) {
            Ok(()) => {}
            Err(RecvTimeoutError::Timeout) => panic!("a poll took over a second: {name}"),
            Err(RecvTimeoutError::Disconnected) => return poller.join().unwrap(),
        }
    }
}

fn q_of_5(tolerance: f64) -> Request {
    Request {
        max_results: 5,
        ..Request::with_defaults(1e3, 5.0, tolerance, 150.0, 0.5)
    }
}

/// Returns each large catalog with each way to wire a stage, and each kind of tolerance.
fn every_setting() -> Vec<(String, Arc<Catalog>, Response, i64, f64)> {
    let mut settings = Vec::new();
    for (tables, catalog) in [("box", decade_box()), ("widest", widest_catalog())] {
        let catalog = Arc::new(catalog);
        for (response, source) in [(LowPass, 0), (LowPass, 600_000), (HighPass, 0)] {
            for tolerance in [0.0, 0.05, 1e9] {
                let name = format!("{tables}, {response:?} from {source} milliohms");
                settings.push((name, catalog.clone(), response, source, tolerance));
            }
        }
    }

    settings
}

/// This is long enough for several quick polls, and a slow one is always timed to its end.
const A_WHILE: Duration = Duration::from_millis(40);

#[test]
fn a_search_of_a_decade_box_can_be_dropped() {
    let catalog = Arc::new(decade_box());
    for response in [LowPass, HighPass] {
        for tolerance in [0.01, 0.05] {
            let catalog = catalog.clone();
            let name = format!("{response:?} at {tolerance}");
            assert_can_be_dropped(&name, Duration::from_secs(3), move || async move {
                let request = q_of_5(tolerance);
                let search = catalog.search_with_source(&request, response, 0);
                search.await.unwrap();
            });
        }
    }
}

#[test]
#[ignore = "it takes a minute, so slow/decade_box.sh runs it"]
fn a_search_of_a_decade_box_that_is_left_to_finish_finds_the_best_design() {
    let catalog = decade_box();
    assert_can_be_dropped("to its end", Duration::MAX, move || async move {
        let designs = catalog.search(&q_of_5(0.01)).await.unwrap();
        let expected = Parts {
            r1_milliohms: 159_150_000,
            r2_milliohms: 159_160_000,
            c1_femtofarads: 10_000_000,
            c2_femtofarads: 100_000,
        };
        assert_eq!(designs[0].parts, expected);
    });
}

#[test]
fn any_search_for_a_stage_can_be_dropped() {
    for (name, catalog, response, source, tolerance) in every_setting() {
        let ordinary = Request {
            max_results: 100,
            ..Request::with_defaults(1e5, 0.7071, tolerance, f64::INFINITY, 0.5)
        };
        // Whatever is within the tolerance is differentiated, and then refused.
        let unmet = Request {
            max_gain_sensitivity: Some(0.0),
            max_results: 1,
            ..ordinary.clone()
        };
        // Every error is -1, so whatever is within the tolerance is also ranked by its parts.
        let all_tied = Request {
            cutoff_hz: 1e300,
            q: 1e300,
            ..ordinary.clone()
        };

        for request in [ordinary, unmet, all_tied] {
            let (name, catalog) = (format!("{name}, {request:?}"), catalog.clone());
            assert_can_be_dropped(&name, A_WHILE, move || async move {
                let search = catalog.search_with_source(&request, response, source);
                search.await.unwrap();
            });
        }
    }
}

#[test]
fn any_search_for_a_whole_filter_can_be_dropped() {
    for (name, catalog, response, source, tolerance) in every_setting() {
        // These begin with a first-order stage, and with a second-order one.
        for order in [3, 10] {
            let (family, spread) = (Family::Butterworth, f64::INFINITY);
            let request = FilterRequest {
                max_gain_sensitivity: Some(0.0),
                max_results: 100,
                ..FilterRequest::with_defaults(response, family, order, 1e5, tolerance, spread, 0.5)
            };
            let (name, catalog) = (format!("{name}, {request:?}"), catalog.clone());
            assert_can_be_dropped(&name, A_WHILE, move || async move {
                let search = catalog.search_filter_with_source(&request, source);
                search.await.unwrap();
            });
        }
    }
}
