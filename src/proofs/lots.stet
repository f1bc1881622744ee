// Lemmas about the definitions in lots.stet.
part of lots

// A doubt doesn't move the median.
proof fn same_compared(before: [Test], after: [Test]) {
  require before.size == after.size
  require every at, test in before { washes.counted(after[at]) == washes.counted(test) }
  claim compared(after) == compared(before)
}
