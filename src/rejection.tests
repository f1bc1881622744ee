test "any advice that names CHANGE RECIPE warns that it discards the lot's tests" {
  line = each(Rejection.all.map(reason => reason.line()) + [refused_terms_line])
  if line.contains("CHANGE RECIPE") { expect line.contains("discards the lot's tests") }
}
