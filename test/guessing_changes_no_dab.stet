// Checks on real threads that steady and shaky hands get the same permanent dabs with guessing as
// without. It's a short run of the benchmark that compares them.

import ../bench/main as bench

fn main() { bench.compare_hands(100_000) }
