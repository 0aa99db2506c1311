// A fact about sums, for the proofs.

// Compares the totals of two lists, leaving out one position.
pub proof fn compare_others(low: [Int], high: [Int], at: Int) {
  require low.size == high.size and 0 <= at < low.size
  require every i in 0..low.size { i == at or low[i] <= high[i] }

  claim low.sum() - low[at] <= high.sum() - high[at]
}
