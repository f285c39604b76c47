#!/bin/sh
# Builds the library as a crate, and runs the Rust caller's tests and README.md's example.
set -e

stet build --lib rust homesearch.stet -o dist/rust
cargo test --offline --quiet --manifest-path hosts/rust/Cargo.toml
cargo run --offline --quiet --manifest-path hosts/rust/Cargo.toml --example basic
