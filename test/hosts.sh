#!/bin/sh
# Builds the crate, and runs the Rust planner's tests against it.
set -eu

stet build --lib rust tiffin.stet -o dist/rust
cargo test --offline --quiet --manifest-path hosts/rust/Cargo.toml
