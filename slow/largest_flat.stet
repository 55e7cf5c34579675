// Runs test/largest_flat.stet with versions that differ only in their last field, so that every
// search for a known schema compares every field of every version, even while the subject is
// filled. That can take over a minute. After `stet build`, run it in an empty folder, with the
// program's whole path in PROGRAM and a free port in PORT.
import /test/largest_flat

fn main() { largest_flat.run(largest_flat.schema) }
