//! Has `cargo test` run the Rust examples in README.md, as this crate's documentation.
//!
//! Rustdoc takes any other code there for Rust too, unless its fence names another language.
//!
#![doc = include_str!("../../../README.md")]
