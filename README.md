# fuzzsched

A library for Rust fuzzing harnesses, which decides which saved inputs deserve more mutation time.
