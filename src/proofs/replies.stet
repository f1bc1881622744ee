// Lemmas for the proofs in replies.stet.
part of replies

proof fn reply_reads_back(details: [[u8]], outcome: [u8]) {
  spec last = "OK ".bytes + outcome
  claim if every line in details { is_detail(line) } {
    details_in((details + [last]).join("\n")) == details
  }

  if every line in details { is_detail(line) } {
    prove (details + [last]).join("\n").parts('\n') == details + last.parts('\n')
    spec first = outcome.parts('\n')[0]
    prove last.parts('\n')[0] == "OK ".bytes + first
    parts_join("OK", ' ', first)
    prove word(last.parts('\n')[0], 0) == "OK"
  }
}
