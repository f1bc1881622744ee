// Prints a sheet's lines, which are what the cutting room works from. reader.stet has the terms
// that the claims use.
part proofs/printout

import ./fit { is_in_tolerance, Pattern, prediction }
import ./lots { Lot }
import ./names { Name }
import ./reader {
  are_true, as_bytes, heading, is_detail, is_true_line, times_printed, gives, is_true_exception,
  is_marked, is_true_roll, is_true_top, is_word, millimeters_text, percent_text, range_text,
  says_cut_to, says_was_for, shows_sizes, target_text, is_about_sizes, word,
}
import ./sheets { Exception, Group, is_reason, may_cut, Sheet, times_listed }
import ./sizing { Length, Millimeters, Target, Terms }

type Percent = Decimal(1)

// The lines that a sheet begins with, if any of its deliveries was for other sizes than `now`.
pub fn top_lines(lot: Lot, now: Terms) -> List<Text> {
  claim is_true_top(as_bytes(result), lot, now)
  claim every line in result { is_detail(line) and is_about_sizes(line) }

  deliveries = List.filled_by(lot.current_delivery(), at => at + 1)
  others = deliveries.filter(delivery => not lot.terms_for(delivery).has_same_sizes(now))
  prove deliveries == range_list(1, lot.current_delivery() + 1)
  if others.is_empty() { return [] }
  [cut_to_line(now)] + others.map(delivery => was_for_line(delivery, lot.terms_for(delivery)))
}

pub fn lines_of(lot: Lot, sheet: Sheet) -> List<Text> {
  proved require every group in sheet.groups {
    every roll in group.rolls {
      may_cut(lot.for_roll(roll), roll, group.pattern) and not lot.is_late(roll)
    }
  }

  proved require every exception in sheet.exceptions {
    is_reason(exception.reason, lot.for_roll(exception.roll), exception.roll)
  }

  claim are_true(as_bytes(result), lot) and every line in result { is_detail(line) }
  claim every roll: Name {
    times_printed(as_bytes(result), roll) == times_listed(sheet, roll)
  }

  var lines = List<Text>()
  for index, group in sheet.groups {
    invariant every name: Name {
      times_printed(as_bytes(lines), name)
        == sheet.groups[..index].sum(earlier => earlier.rolls.count(it => it == name))
    }

    add_group(edit lines, lot, index + 1, group)
  }

  for exception in sheet.exceptions {
    invariant are_true(as_bytes(lines), lot) and every line in lines { is_detail(line) }

    next = exception_line(lot, exception)
    proof one_more_line(lines, next, lot)
    lines.push(next)
  }

  lines
}

fn add_group(edit lines: List<Text>, lot: Lot, number: Int, group: Group) {
  proved require every roll in group.rolls {
    may_cut(lot.for_roll(roll), roll, group.pattern) and not lot.is_late(roll)
  }

  proved require are_true(as_bytes(lines), lot) and every line in lines { is_detail(line) }
  claim are_true(as_bytes(lines), lot) and every line in lines { is_detail(line) }
  claim every name: Name {
    times_printed(as_bytes(lines), name)
      == times_printed(as_bytes(old lines), name) + group.rolls.count(it => it == name)
  }

  first = group_line(number, group)
  proof one_more_line(lines, first, lot)
  spec title = first
  lines.push(first)
  for roll in group.rolls {
    // No other heading comes between a group's own and its rolls.
    invariant heading(as_bytes(lines)) == title.bytes

    next = roll_line(lot, roll, group.pattern)
    proof one_more_line(lines, next, lot)
    lines.push(next)
  }
}

// ## Lines

fn cut_to_line(terms: Terms) -> Text {
  claim not result.has('\n') and says_cut_to(result, terms)

  (length, width) = (describe_target(terms.length), describe_target(terms.width))
  line_of(["CUT", "TO", "LENGTH", length, "WIDTH", width])
}

fn was_for_line(delivery: Int, terms: Terms) -> Text {
  claim not result.has('\n') and says_was_for(result, delivery, terms)

  (length, width) = (describe_target(terms.length), describe_target(terms.width))
  line_of(["DELIVERY", "{delivery}", "WAS", "FOR", "LENGTH", length, "WIDTH", width])
}

fn group_line(number: Int, group: Group) -> Text {
  claim not result.has('\n') and word(result, 0) == "GROUP" and gives(result, 2, group.pattern)
  claim word(result, 1) == signed_decimal(number)
    and word(result, 7) == signed_decimal(group.rolls.size)

  (length, width) = (percent(group.pattern.length), percent(group.pattern.width))
  line_of(["GROUP", "{number}", "LENGTH", length, "WIDTH", width, "ROLLS", "{group.rolls.size}"])
}

fn roll_line(lot: Lot, roll: Name, pattern: Pattern) -> Text {
  proved require may_cut(lot.for_roll(roll), roll, pattern) and not lot.is_late(roll)
  claim not result.has('\n')
    and word(result, 0) == "ROLL"
    and is_true_roll(result, lot, roll, pattern)

  (length, width) = finished(lot, roll, pattern, lot.terms_of(roll))
  proof names.is_one_word(roll)
  marked_line(lot, roll, ["ROLL", roll, "FINISHES", length, "BY", width])
}

// For a roll that this pattern would put outside the tolerances of `terms`.
pub fn misfit_line(lot: Lot, roll: Name, pattern: Pattern, terms: Terms) -> Text {
  (length, width) = finished(lot, roll, pattern, terms)
  "MISFIT {roll} FINISHES {length} BY {width}"
}

fn exception_line(lot: Lot, exception: Exception) -> Text {
  proved require is_reason(exception.reason, lot.for_roll(exception.roll), exception.roll)
  claim not result.has('\n') and word(result, 0) == "EXCEPTION"
  claim is_true_exception(result, lot, exception.roll, exception.reason)

  roll = exception.roll
  proof names.is_one_word(roll)
  match exception.reason {
    :no_group(own) => marked_line(lot, roll, [
      "EXCEPTION",
      roll,
      "no_group",
      "LENGTH",
      percent(own.length),
      "WIDTH",
      percent(own.width),
    ])
    :no_pattern => marked_line(lot, roll, ["EXCEPTION", roll, "no_pattern"])
    :erratic => marked_line(lot, roll, ["EXCEPTION", roll, "erratic"])
    :set_aside => marked_line(lot, roll, ["EXCEPTION", roll, "set_aside"])
    :unmeasured => marked_line(lot, roll, ["EXCEPTION", roll, "unmeasured"])
    :late => line_of(["EXCEPTION", roll, "late"])
  }
}

// A roll's line ends with its delivery, unless that's the first.
fn marked_line(lot: Lot, roll: Name, words: [Str]) -> Text {
  proved require words.size > 0 and every text in words { is_word(text) }
  claim not result.has('\n') and every at, text in words { word(result, at) == text.bytes }
  claim is_marked(result, words.size, lot, roll)

  delivery = lot.delivery_of(roll)
  if delivery == 1 { line_of(words) } else { line_of(words + ["DELIVERY", "{delivery}"]) }
}

fn line_of(words: [Str]) -> Text {
  proved require words.size > 0 and every text in words { is_word(text) }
  claim not result.has('\n') and every at, text in words { word(result, at) == text.bytes }
  claim result.parts(' ').size == words.size

  words.join(" ")
}

// ## Figures

// A roll's predicted length and width.
fn finished(lot: Lot, roll: Name, pattern: Pattern, terms: Terms) -> (Text, Text) {
  readings = lot.rolls[roll].trusted()
  length = sizes(terms.length, lot.square, readings.map(it => it.length), pattern.length)
  width = sizes(terms.width, lot.square, readings.map(it => it.width), pattern.width)
  (length, width)
}

// Gives a range if a roll's readings predict different sizes.
fn sizes(target: Target, square: Length, sides: [Length], enlargement: Int) -> Text {
  claim is_word(result)
  claim if every side in sides { is_in_tolerance(target, square, side, enlargement) } {
    shows_sizes(result, target, square, sides, enlargement)
  }

  shortest = sides.min() else panic("a roll with an enlargement has readings")
  longest = sides.max() else panic("a roll with an enlargement has readings")
  least = fit.finished_size(target, square, shortest, enlargement)
  most = fit.finished_size(target, square, longest, enlargement)
  if least == most { millimeters(least) } else { "{millimeters(least)}..{millimeters(most)}" }
}

fn percent(tenths: Int) -> Text {
  claim is_word(result) and result.bytes == percent_text(tenths)

  "{if tenths >= 0 { "+" } else { "" }}{Percent.units(tenths).text()}%"
}

expect [35, 0, -5].map(tenths => percent(tenths)) == ["+3.5%", "+0.0%", "-0.5%"]

pub fn describe_target(target: Target) -> Text {
  claim is_word(result) and result.bytes == target_text(target)

  "{millimeters(target.size)}-{millimeters(target.under)}+{millimeters(target.over)}"
}

pub fn millimeters(amount: Millimeters) -> Text {
  claim is_word(result) and result.bytes == millimeters_text(amount.units)

  if amount.units % 10 == 0 { "{amount.units / 10}" } else { amount.text() }
}
