#!/bin/sh
# Runs a search of 100,000 resistors to its end, and times every poll. Run it from the project's top.
set -e

stet build --lib rust sallenkey.stet -o dist/rust
cargo test --release --offline --quiet --manifest-path hosts/rust/Cargo.toml --test polls -- --ignored
