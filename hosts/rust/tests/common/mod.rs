//! What the test files share.

// Cargo builds this into each test file, and none of them uses all of it.
#![allow(dead_code)]

pub mod checks;
pub mod rounds;
