#!/bin/sh
# Builds the crate, and runs the Rust planner's tests and README.md's example against it.
set -eu

stet build --lib rust tiffin.stet -o dist/rust
cargo test --offline --quiet --manifest-path hosts/rust/Cargo.toml
