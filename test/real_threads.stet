// The tests' threads are simulated, so this runs a short benchmark for its check on real ones.

import ../bench/main as bench

fn main() { bench.compare_hands(100_000) }
