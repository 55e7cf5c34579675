// Runs test/largest.stet with each version's own field last, so that a search for a known schema
// compares every field of every version. That can take over a minute. After `stet build`, run it in
// an empty folder, with the program's whole path in PROGRAM and a free port in PORT.
import /test/largest

fn main() { largest.run(largest.schema) }
