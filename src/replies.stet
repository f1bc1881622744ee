// Words the replies. Each is any number of detail lines, and then one that begins with OK or ERR.
import server/store
import ./fit { Pattern }
import ./lots { Approval, Lot }
import ./names { Name }
import ./plans { Plan }
import ./rejection { Rejection }
import ./sheets { Reason, Sheet }
import ./sizing { Length, Millimeters, Target }
import ./washes { Reading, Test }

const lots_per_page = 100

type Percent = Decimal(1)

pub fn help(usages: [Text]) -> Text { reply(usages.map(usage => "USAGE {usage}"), "HELP") }

// ## Lots and measurements

pub fn summary(name: Name, lot: Lot) -> Text { "OK {describe_lot(name, lot)}" }

pub fn lot_list(take rows: store.Iter<Name, Lot>) -> Text {
  var lines = List<Text>()
  for row in take rows {
    if lines.size == lots_per_page { return reply(lines, "MORE") }
    lines.push(describe_lot(row.key(), row.value()))
  }

  reply(lines, "END")
}

pub fn status(name: Name, lot: Lot) -> Text {
  reply(lot.rolls.map((roll, test) => "ROLL {roll} {describe_test(test)}"), describe_lot(name, lot))
}

pub fn measured(lot: Lot, roll: Name, to_repeat: [Name]) -> Text {
  requests = to_repeat.filter_map(name => request_for(name, lot.rolls[name]))
  reply(requests, "{roll} {describe_test(lot.rolls[roll])}")
}

pub fn taken_out(lot: Lot, to_repeat: [Name]) -> Text {
  (to_repeat.filter_map(name => request_for(name, lot.rolls[name])) + ["OK"]).join("\n")
}

pub fn unmeasured(lot: Lot) -> Text {
  requests = lot.rolls.filter_map((roll, test) => request_for(roll, test))
  (requests + [Rejection.unmeasured.line()]).join("\n")
}

// Asks for a roll's next reading, with the words that the answer begins with.
fn request_for(roll: Name, test: Test) -> Text? {
  match test {
    :untested => "MEASURE {roll}"
    :doubted(_, doubt) => "REPEAT {roll} 2 {doubt.name}"
    :disputed(_, _) => "REPEAT {roll} 3 disagrees"
    :single(_) | :confirmed(_) | :erratic(_) | :set_aside => none
  }
}

fn describe_lot(name: Name, lot: Lot) -> Text {
  terms = lot.terms
  "LOT {name} RECIPE {lot.recipe} SQUARE {millimeters(lot.square)}"
    + " LENGTH {describe_target(terms.length)} WIDTH {describe_target(terms.width)}"
    + " GROUPS {terms.max_groups} ROLLS {lot.rolls.size}"
    + if lot.approval is some(approval) { " APPROVED {approval.number}" } else { "" }
}

fn describe_target(target: Target) -> Text {
  "{millimeters(target.size)}-{millimeters(target.under)}+{millimeters(target.over)}"
}

fn describe_test(test: Test) -> Text {
  match test {
    :untested => "untested"
    :single(reading) => "measured {describe_readings([reading])}"
    :doubted(reading, _) => "doubted {describe_readings([reading])}"
    :disputed(first, second) => "disputed {describe_readings([first, second])}"
    :confirmed(readings) => "confirmed {describe_readings(readings)}"
    :erratic(readings) => "erratic {describe_readings(readings)}"
    :set_aside => "set_aside"
  }
}

fn describe_readings(readings: [Reading]) -> Text {
  readings.map(reading => "{millimeters(reading.length)}x{millimeters(reading.width)}").join(" ")
}

// ## Plans

pub fn proposed(name: Name, plan: Plan) -> Text { describe_plan(name, plan, "PROPOSED") }

pub fn approved(name: Name, lot: Lot) -> Text {
  approval = lot.approval else fail Rejection.not_approved
  plan = plans.approved_plan(lot) else fail Rejection.not_approved
  standing = "APPROVED {approval.number} BY {approval.technician} AT {approval.at}"
  describe_plan(name, plan, standing)
}

pub fn withdrawn(approval: Approval?) -> Text {
  if approval is some(given) { "OK WITHDRAWN {given.number}" } else { "OK" }
}

fn describe_plan(name: Name, plan: Plan, standing: Str) -> Text {
  lot = plan.lot
  sheet = plan.sheet()
  var lines = List<Text>()
  for index, group in sheet.groups {
    lines.push("GROUP {index + 1} {describe_pattern(group.pattern)} ROLLS {group.rolls.size}")
    for roll in group.rolls { lines.push(describe_prediction(lot, roll, group.pattern)) }
  }

  for exception in sheet.exceptions {
    lines.push("EXCEPTION {exception.roll} {describe_reason(exception.reason)}")
  }

  counts = "GROUPS {sheet.groups.size} EXCEPTIONS {sheet.exceptions.size}"
  reply(lines, "{standing} LOT {name} RECIPE {lot.recipe} {counts}")
}

fn describe_pattern(pattern: Pattern) -> Text {
  "LENGTH {percent(pattern.length)} WIDTH {percent(pattern.width)}"
}

fn describe_prediction(lot: Lot, roll: Name, pattern: Pattern) -> Text {
  readings = lot.rolls[roll].trusted()
  length =
    describe_sizes(lot.terms.length, lot.square, readings.map(it => it.length), pattern.length)
  width = describe_sizes(lot.terms.width, lot.square, readings.map(it => it.width), pattern.width)
  "ROLL {roll} FINISHES {length} BY {width}"
}

// Gives a range if a roll's readings predict different sizes.
fn describe_sizes(target: Target, square: Length, washed: [Length], enlargement: Int) -> Text {
  sizes = washed.map(side => fit.finished_size(target, square, side, enlargement)).sorted()
  (least, most) = (sizes[0], sizes[sizes.size - 1])
  if least == most { millimeters(least) } else { "{millimeters(least)}..{millimeters(most)}" }
}

fn describe_reason(reason: Reason) -> Text {
  match reason {
    :no_group(own) => "no_group {describe_pattern(own)}"
    :no_pattern => "no_pattern"
    :erratic => "erratic"
    :set_aside => "set_aside"
    :unmeasured => "unmeasured"
  }
}

// ## Pieces

fn reply(details: [Text], outcome: Str) -> Text { (details + ["OK {outcome}"]).join("\n") }

fn percent(tenths: Int) -> Text {
  "{if tenths >= 0 { "+" } else { "" }}{Percent.units(tenths)}%"
}

expect [35, 0, -5].map(tenths => percent(tenths)) == ["+3.5%", "+0.0%", "-0.5%"]

fn millimeters(amount: Millimeters) -> Text { amount.text().without_trailing_zeros() }
