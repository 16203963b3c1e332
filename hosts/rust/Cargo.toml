[package]
name = "find-values"
version = "0.1.0"
edition = "2021"

[dependencies]
stet_sallenkey = { path = "../../dist/rust" }
