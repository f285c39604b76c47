[package]
name = "portal"
version = "0.1.0"
edition = "2021"

[dependencies]
stet_homesearch = { path = "../../dist/rust" }
