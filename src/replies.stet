// Words the replies. Each is any number of detail lines, and then one that begins with OK or ERR.
part proofs/replies

import server/store
import ./clashes { Clash }
import ./lots { Approval, Lot }
import ./names { Name }
import ./plans { Plan }
import ./printout { describe_target, millimeters }
import ./reader { as_bytes, details_in, is_detail, is_true_sheet, word }
import ./rejection { Rejection }
import ./sizing { Terms }
import ./washes { Reading, Test }

const lots_per_page = 100

pub fn help(usages: [Text]) -> Text { reply(usages.map(usage => "USAGE {usage}"), "OK HELP") }

// ## Lots and measurements

pub fn summary(name: Name, lot: Lot) -> Text { "OK {describe_lot(name, lot)}" }

pub fn lot_list(take rows: store.Iter<Name, Lot>) -> Text {
  var lines = List<Text>()
  for row in take rows {
    if lines.size == lots_per_page { return reply(lines, "OK MORE") }
    lines.push(describe_lot(row.key(), row.value()))
  }

  reply(lines, "OK END")
}

pub fn status(name: Name, lot: Lot) -> Text {
  reply(lot.rolls.map((roll, test) => "ROLL {roll} {describe_test(test)}"), summary(name, lot))
}

pub fn measured(lot: Lot, roll: Name, to_repeat: [Name]) -> Text {
  reply(requests_for(lot, to_repeat), "OK {roll} {describe_test(lot.rolls[roll])}")
}

pub fn taken_out(lot: Lot, to_repeat: [Name]) -> Text { reply(requests_for(lot, to_repeat), "OK") }

fn requests_for(lot: Lot, rolls: [Name]) -> List<Text> {
  rolls.filter_map(roll => request_for(roll, lot.rolls[roll]))
}

// Asks for a roll's next reading, with the words that the answer begins with.
fn request_for(roll: Name, test: Test) -> Text? {
  match test {
    :untested => "MEASURE {roll}"
    :doubted(_, doubt) => "REPEAT {roll} 2 {doubt.name}"
    :disputed(_, _) => "REPEAT {roll} 3 disagrees"
    :single(_) | :confirmed(_) | :erratic(_) | :set_aside => none
  }
}

fn describe_lot(name: Name, lot: Lot) -> Text {
  terms = lot.terms
  approval = if lot.approval is some(given) { " APPROVED {given.number}" } else { "" }
  late = if lot.late_count() > 0 { " LATE {lot.late_count()}" } else { "" }
  "LOT {name} RECIPE {lot.recipe} SQUARE {millimeters(lot.square)}"
    + " LENGTH {describe_target(terms.length)} WIDTH {describe_target(terms.width)}"
    + " GROUPS {terms.max_groups} ROLLS {lot.rolls.size}{approval}{late}"
}

fn describe_test(test: Test) -> Text {
  match test {
    :untested => "untested"
    :single(reading) => "measured {describe_readings([reading])}"
    :doubted(reading, _) => "doubted {describe_readings([reading])}"
    :disputed(first, second) => "disputed {describe_readings([first, second])}"
    :confirmed(readings) => "confirmed {describe_readings(readings)}"
    :erratic(readings) => "erratic {describe_readings(readings)}"
    :set_aside => "set_aside"
  }
}

fn describe_readings(readings: [Reading]) -> Text {
  readings.map(reading => "{millimeters(reading.length)}x{millimeters(reading.width)}").join(" ")
}

// ## Plans

pub fn proposed(name: Name, plan: Plan) -> Text {
  // **Doubt.** No plan that's shown rests on one reading that stands out, looks sideways or has
  // no median to be checked by, whatever was saved.
  proved require plan.lot.passes_median_check()
  claim is_true_sheet(details_in(result), plan.lot, plan.lot.terms)
  claim details_in(result) == as_bytes(printed(plan, plan.lot.terms))

  describe_plan(name, plan, plan.lot.terms, "PROPOSED")
}

// The reply to APPROVE and to SHEET.
pub fn approved(name: Name, lot: Lot) -> Text {
  claim succeeds == (lot.approval is not none)
  claim if succeeds {
    is_true_sheet(details_in(result), lot.before_approval(), lot.terms)
  }

  // Above the last line, it's what PLAN gave for the same plan, as long as the terms are the same.
  claim if succeeds {
    plans.approved_plan(lot) is some(plan)
      and details_in(result) == as_bytes(printed(plan, lot.terms))
  }

  approval = lot.approval else fail Rejection.not_approved
  plan = plans.approved_plan(lot) else fail Rejection.not_approved
  standing = "APPROVED {approval.number} BY {approval.technician} AT {approval.at}"
  describe_plan(name, plan, lot.terms, standing)
}

pub fn withdrawn(approval: Approval?) -> Text {
  if approval is some(given) { "OK WITHDRAWN {given.number}" } else { "OK" }
}

// `now` is the lot's terms, which may have changed since the plan was approved.
fn describe_plan(name: Name, plan: Plan, now: Terms, standing: Str) -> Text {
  claim is_true_sheet(details_in(result), plan.lot, now)
  claim details_in(result) == as_bytes(printed(plan, now))

  lot = plan.lot
  sheet = plan.sheet()
  counts = "GROUPS {sheet.groups.size} EXCEPTIONS {sheet.exceptions.size}"
  (top, body) = (printout.top_lines(lot, now), printout.lines_of(lot, sheet))
  proof sheet_reads_back(top, body, lot, now)
  reply(top + body, "OK {standing} LOT {name} RECIPE {lot.recipe} {counts}")
}

// A sheet's lines above its last. Only claims call this, to say that PLAN, APPROVE and SHEET print
// the same.
fn printed(plan: Plan, now: Terms) -> List<Text> {
  printout.top_lines(plan.lot, now) + printout.lines_of(plan.lot, plan.sheet())
}

// ## Refusals that have details

pub fn unmeasured(lot: Lot) -> Text {
  requests = lot.rolls.filter_map((roll, test) => request_for(roll, test))
  reply(requests, Rejection.unmeasured.line())
}

pub fn refused_terms(clash: Clash) -> Text {
  var lines = List<Text>()
  if clash.groups_needed is some(count) { lines.push("NEEDS GROUPS {count}") }
  lines += clash.misfits.map(
    cut => printout.misfit_line(clash.lot, cut.roll, cut.pattern, clash.terms)
  )
  reply(lines, rejection.refused_terms_line)
}

// ## Pieces

fn reply(details: [Text], last: Str) -> Text {
  claim if last.starts_with("OK ") and every line in details { is_detail(line) } {
    details_in(result) == as_bytes(details)
  }

  proof reply_reads_back(as_bytes(details), last)
  (details + [Text(last)]).join("\n")
}
