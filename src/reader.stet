// How the cutting room reads a printed sheet, and what it relies on. These are only for claims, and
// go by the bytes that are sent.
import ./fit { Pattern, prediction }
import ./lots { Lot }
import ./names { Name }
import ./sheets { is_reason, may_cut, Reason }
import ./sizing { Length, Target, Terms }

// ## Words and figures

pub spec fn is_word(text: [u8]) -> Bool { not text.has(' ') and not text.has('\n') }

pub spec fn word(line: [u8], at: Int) -> [u8] { line.parts(' ').get(at) else [] }

// As in +3.5% or -0.5%.
pub spec fn percent_text(tenths: Int) -> [u8] {
  (if tenths >= 0 { "+".bytes } else { [] }) + fixed_point_text(tenths, 1) + "%".bytes
}

// As in 1040 or 1037.9.
pub spec fn millimeters_text(tenths: Int) -> [u8] {
  if tenths % 10 == 0 { signed_decimal(tenths / 10) } else { fixed_point_text(tenths, 1) }
}

// As in 1040.9..1042, or just one size if they're the same.
pub spec fn range_text(least: Int, most: Int) -> [u8] {
  if least == most { return millimeters_text(least) }
  millimeters_text(least) + "..".bytes + millimeters_text(most)
}

// As in 1040-10+15.
pub spec fn target_text(target: Target) -> [u8] {
  millimeters_text(target.size.units)
    + "-".bytes
    + millimeters_text(target.under.units)
    + "+".bytes
    + millimeters_text(target.over.units)
}

// ## Lines

// The line ends with these sizes, in the words from `at` on.
pub spec fn gives_sizes(line: [u8], at: Int, terms: Terms) -> Bool {
  word(line, at) == "LENGTH"
    and word(line, at + 1) == target_text(terms.length)
    and word(line, at + 2) == "WIDTH"
    and word(line, at + 3) == target_text(terms.width)
    and line.parts(' ').size == at + 4
}

pub spec fn says_cut_to(line: [u8], terms: Terms) -> Bool {
  word(line, 0) == "CUT" and word(line, 1) == "TO" and gives_sizes(line, 2, terms)
}

pub spec fn says_was_for(line: [u8], delivery: Int, terms: Terms) -> Bool {
  word(line, 0) == "DELIVERY"
    and word(line, 1) == signed_decimal(delivery)
    and word(line, 2) == "WAS"
    and word(line, 3) == "FOR"
    and gives_sizes(line, 4, terms)
}

// The line has these enlargements, in the words from `at` on.
pub spec fn gives(line: [u8], at: Int, pattern: Pattern) -> Bool {
  word(line, at) == "LENGTH"
    and word(line, at + 1) == percent_text(pattern.length)
    and word(line, at + 2) == "WIDTH"
    and word(line, at + 3) == percent_text(pattern.width)
}

// The sizes run from the least prediction for these sides to the greatest, and are within
// tolerance.
pub spec fn shows_sizes(
  text: [u8],
  target: Target,
  square: Length,
  sides: [Length],
  enlargement: Int,
) -> Bool {
  any shortest in sides {
    any longest in sides {
      (every side in sides { shortest <= side <= longest })
        and text == range_text(
          prediction(target, square, shortest, enlargement),
          prediction(target, square, longest, enlargement),
        )
        and target.size.units - target.under.units
          <= prediction(target, square, shortest, enlargement)
        and prediction(target, square, longest, enlargement)
          <= target.size.units + target.over.units
    }
  }
}

// From word `at` on, the line gives the roll's delivery, or nothing if that's the first.
pub spec fn is_marked(line: [u8], at: Int, lot: Lot, roll: Name) -> Bool {
  if lot.delivery_of(roll) == 1 { return line.parts(' ').size == at }
  line.parts(' ').size == at + 2
    and word(line, at) == "DELIVERY"
    and word(line, at + 1) == signed_decimal(lot.delivery_of(roll))
}

// A ROLL line, for a roll that's to be cut with this pattern. It goes by the terms of the roll's
// delivery, as an EXCEPTION line does.
pub spec fn is_true_roll(line: [u8], lot: Lot, roll: Name, pattern: Pattern) -> Bool {
  test = lot.rolls.get(roll) else return false
  readings = test.trusted()
  word(line, 1) == roll.bytes
    and not lot.is_late(roll)
    and is_marked(line, 6, lot, roll)
    and may_cut(lot.for_roll(roll), roll, pattern)
    and shows_sizes(
      word(line, 3),
      lot.terms_of(roll).length,
      lot.square,
      readings.map(it => it.length),
      pattern.length,
    )
    and shows_sizes(
      word(line, 5),
      lot.terms_of(roll).width,
      lot.square,
      readings.map(it => it.width),
      pattern.width,
    )
}

// An EXCEPTION line.
pub spec fn is_true_exception(line: [u8], lot: Lot, roll: Name, reason: Reason) -> Bool {
  word(line, 1) == roll.bytes and is_reason(reason, lot.for_roll(roll), roll) and match reason {
    :no_group(own) =>
      word(line, 2) == "no_group" and gives(line, 3, own) and is_marked(line, 7, lot, roll)
    :no_pattern => word(line, 2) == "no_pattern" and is_marked(line, 3, lot, roll)
    :erratic => word(line, 2) == "erratic" and is_marked(line, 3, lot, roll)
    :set_aside => word(line, 2) == "set_aside" and is_marked(line, 3, lot, roll)
    :unmeasured => word(line, 2) == "unmeasured" and is_marked(line, 3, lot, roll)
    :late => word(line, 2) == "late"
  }
}

// ## Sheets

pub spec fn as_bytes(lines: [Text]) -> [[u8]] { lines.map(line => line.bytes) }

// One line, which doesn't end a reply.
pub spec fn is_detail(line: [u8]) -> Bool { not line.has('\n') and word(line, 0) != "OK" }

// A reply's lines, up to the one that begins with OK.
pub spec fn details_in(reply: [u8]) -> [[u8]] {
  lines = reply.parts('\n')
  lines[..lines.find_where(line => word(line, 0) == "OK") else lines.size]
}

pub spec fn is_about_sizes(line: [u8]) -> Bool {
  word(line, 0) == "CUT" or word(line, 0) == "DELIVERY"
}

// A sheet's top is its first lines, as long as they're about sizes. The rest is its body.
pub spec fn top_of(lines: [[u8]]) -> [[u8]] {
  lines[..lines.find_where(line => not is_about_sizes(line)) else lines.size]
}

pub spec fn body_of(lines: [[u8]]) -> [[u8]] { lines[top_of(lines).size..] }

// The last of these lines that begins with GROUP.
pub spec fn heading(above: [[u8]]) -> [u8] {
  line = above.last() else return []
  if word(line, 0) == "GROUP" { line } else { heading(above[..above.size - 1]) }
}

// A roll is cut with the enlargement that's printed in the heading above it.
pub spec fn is_true_line(line: [u8], above: [[u8]], lot: Lot) -> Bool {
  if word(line, 0) == "ROLL" {
    any roll: Name {
      any pattern: Pattern {
        gives(heading(above), 2, pattern) and is_true_roll(line, lot, roll, pattern)
      }
    }
  } else if word(line, 0) == "EXCEPTION" {
    any roll: Name {
      any reason: Reason { is_true_exception(line, lot, roll, reason) }
    }
  } else {
    word(line, 0) == "GROUP"
  }
}

pub spec fn are_true(lines: [[u8]], lot: Lot) -> Bool {
  every at, line in lines { is_true_line(line, lines[..at], lot) }
}

pub spec fn times_printed(lines: [[u8]], roll: Name) -> Int {
  lines.count(line => word(line, 0) != "GROUP" and word(line, 1) == roll.bytes)
}

// **Sizes.** If any delivery's lines go by other sizes than `now` has, the top says to cut to those
// of `now`, and then gives each such delivery's own. Otherwise there's no top. This counts the
// deliveries for itself, so that a slip in `current_delivery` can't change it too.
pub spec fn is_true_top(top: [[u8]], lot: Lot, now: Terms) -> Bool {
  others = range_list(1, lot.earlier.size + 2).filter(delivery => {
    lot.terms_for(delivery).length != now.length or lot.terms_for(delivery).width != now.width
  })

  if others.is_empty() { return top.is_empty() }
  top.size == others.size + 1 and says_cut_to(top[0], now) and every at, delivery in others {
    says_was_for(top[at + 1], delivery, lot.terms_for(delivery))
  }
}

// **Tolerance** and **Exactly once**, as they're printed.
pub spec fn is_true_body(lines: [[u8]], lot: Lot) -> Bool {
  are_true(lines, lot) and every roll: Name {
    times_printed(lines, roll) == if lot.rolls.has(roll) { 1 } else { 0 }
  }
}

// `lot` is as the sheet's plan has it, and `now` is what the customer asks for today.
pub spec fn is_true_sheet(lines: [[u8]], lot: Lot, now: Terms) -> Bool {
  is_true_top(top_of(lines), lot, now) and is_true_body(body_of(lines), lot)
}
