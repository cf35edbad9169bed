// Counts the outcomes on a fixed set of random models, so that a test can expect plenty of each.

// How often each outcome comes, over the seeds below `seed_count`.
pub fn tally<E>(seed_count: Size, outcomes_of: fn(Int) -> List<Text> fails E) -> Map<Text, Int> {
  var counts = Map<Text, Int>()
  for seed in 0..seed_count {
    for outcome in outcomes_of(seed) { counts.increment(outcome) }
  }

  counts
}
