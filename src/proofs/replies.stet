// Lemmas for the proofs in replies.stet.
part of replies

proof fn reply_reads_back(details: [[u8]], last: [u8]) {
  spec is_accepted = last.starts_with("OK ") and every line in details { is_detail(line) }
  claim if is_accepted { details_in((details + [last]).join("\n")) == details }

  if is_accepted {
    spec outcome = last[3..]
    prove last == "OK ".bytes + outcome
    prove (details + [last]).join("\n").parts('\n') == details + last.parts('\n')
    spec first = outcome.parts('\n')[0]
    prove last.parts('\n')[0] == "OK ".bytes + first
    parts_join("OK", ' ', first)
    prove word(last.parts('\n')[0], 0) == "OK"
  }
}

proof fn sheet_reads_back(top: [Text], body: [Text], lot: Lot, now: Terms) {
  require reader.is_true_top(as_bytes(top), lot, now), reader.is_true_body(as_bytes(body), lot)
  require every line in top { reader.is_about_sizes(line) }
  claim is_true_sheet(as_bytes(top + body), lot, now)

  prove as_bytes(top + body) == as_bytes(top) + as_bytes(body)
  prove body.is_empty() or not reader.is_about_sizes(as_bytes(body)[0])
  prove reader.top_of(as_bytes(top + body)) == as_bytes(top)
}
