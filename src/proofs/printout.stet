// Lemmas for the proofs in printout.stet.
part of printout

proof fn one_more_line(lines: [Text], next: Text, lot: Lot) {
  spec (above, all) = (as_bytes(lines), as_bytes(lines + [next]))
  claim all == above + [next.bytes]
  claim if are_true(above, lot) and is_true_line(next, above, lot) { are_true(all, lot) }
  claim heading(all) == if word(next, 0) == "GROUP" { next.bytes } else { heading(above) }
  claim every roll: Name {
    times_printed(all, roll)
      == times_printed(above, roll)
        + if word(next, 0) != "GROUP" and word(next, 1) == roll.bytes { 1 } else { 0 }
  }

  prove every at in 0..=above.size { all[..at] == above[..at] }
}
