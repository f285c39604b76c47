#!/bin/sh
# Builds the library as a crate, and runs the Rust caller's tests and README.md's example.
set -e

# Prints README.md's block of code in this language.
shown() { sed -n "/^\`\`\`$1\$/,/^\`\`\`\$/p" README.md | sed '1d;$d'; }

stet build --lib rust homesearch.stet -o dist/rust
cargo test --offline --quiet --manifest-path hosts/rust/Cargo.toml

shown rust | diff - hosts/rust/examples/basic.rs
cargo run --offline --quiet --manifest-path hosts/rust/Cargo.toml --example basic > dist/basic.txt
shown text | diff - dist/basic.txt
