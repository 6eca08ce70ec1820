[package]
name = "planner"
version = "0.1.0"
edition = "2021"

# Cargo only runs the examples in a library's documentation.
[lib]
name = "readme"
path = "src/readme.rs"
test = false

[dependencies]
stet_tiffin = { path = "../../dist/rust" }
