[package]
name = "harness"
version = "0.1.0"
edition = "2021"

[dependencies]
stet_fuzzsched = { path = "../../dist/rust" }
