//! Tests that a search never holds its thread for long. These are timed, so they have a program of
//! their own, and run one at a time.

use std::future::{poll_fn, Future};
use std::sync::mpsc::{self, RecvTimeoutError};
use std::sync::{Arc, Mutex};
use std::task::Poll;
use std::time::{Duration, Instant};
use std::{fs, thread};
use stet_sallenkey::Response::{HighPass, LowPass};
use stet_sallenkey::{stet, Catalog, Request};

const E12: &str = include_str!("../../../tables/capacitors-e12.txt");

static ONE_AT_A_TIME: Mutex<()> = Mutex::new(());

fn load(name: &str, resistors: &str, capacitors: &str) -> Arc<Catalog> {
    let write = |kind: &str, text: &str| {
        let path = format!("{}/polls-{name}-{kind}.txt", env!("CARGO_TARGET_TMPDIR"));
        fs::write(&path, text).unwrap();
        [path]
    };
    let (resistors, capacitors) = (write("r", resistors), write("c", capacitors));
    Arc::new(stet::block_on(Catalog::load(&resistors, &capacitors)).unwrap())
}

/// Loads every multiple of 10 ohms up to 1M, with the supplied capacitors.
fn decade_box(name: &str) -> Arc<Catalog> {
    let resistors: String = (1..=100_000).map(|n| format!("{n}0\n")).collect();
    load(name, &resistors, E12)
}

/// Polls a search for this long or until it ends, and drops it. Each poll, and the drop, has to
/// take under a second. Another thread does the polling, so that a poll of hours fails at once.
fn assert_can_be_dropped<F: Future<Output = ()>>(
    name: &str,
    polling: Duration,
    search: impl FnOnce() -> F + Send + 'static,
) {
    let _turn = ONE_AT_A_TIME.lock();
    let (sender, polls) = mpsc::channel();
    let poller = thread::spawn(move || {
        let started = Instant::now();
        let mut pending = Box::pin(search());
        stet::block_on(poll_fn(|context| {
            let outcome = pending.as_mut().poll(context);
            if sender.send(()).is_err() || started.elapsed() > polling {
                return Poll::Ready(());
            }
            outcome
        }));
        drop(pending);
    });

    loop {
        match polls.recv_timeout(Duration::from_secs(1)) {
            Ok(()) => {}
            Err(RecvTimeoutError::Timeout) => panic!("a poll took over a second: {name}"),
            Err(RecvTimeoutError::Disconnected) => return poller.join().unwrap(),
        }
    }
}

fn q_of_5(tolerance: f64) -> Request {
    Request {
        max_results: 5,
        ..Request::with_defaults(1e3, 5.0, tolerance, 150.0, 0.5)
    }
}

#[test]
fn a_search_of_a_decade_box_can_be_dropped() {
    let catalog = decade_box("dropped");
    for response in [LowPass, HighPass] {
        for tolerance in [0.01, 0.05] {
            let catalog = catalog.clone();
            let name = format!("{response:?} at {tolerance}");
            assert_can_be_dropped(&name, Duration::from_secs(3), move || async move {
                let request = q_of_5(tolerance);
                let search = catalog.search_with_source(&request, response, 0);
                search.await.unwrap();
            });
        }
    }
}
