// A small magazine, on the built server. slow/largest.stet does the same at its limit.
import ./print_run

fn main() { print_run.run(10_000) }
