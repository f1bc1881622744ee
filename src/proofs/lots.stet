// Lemmas about the definitions in lots.stet.
part of lots

// A doubt doesn't move the median.
proof fn same_compared(tests: [Test], others: [Reading], square: Length, is_complete: Bool) {
  claim compared(tests.map(test => screened(test, others, square, is_complete))) == compared(tests)
}
