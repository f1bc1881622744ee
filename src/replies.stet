// Words the replies. Each is any number of detail lines, and then one line that begins with "OK".
import ./lots { Lot }
import ./names { Name }
import ./sizing { Millimeters, Target }
import ./washes { Reading, Test }

pub fn summary(name: Name, lot: Lot) -> Text { "OK {describe_lot(name, lot)}" }

pub fn status(name: Name, lot: Lot) -> Text {
  reply(lot.rolls.map((roll, test) => "ROLL {roll} {describe_test(test)}"), describe_lot(name, lot))
}

pub fn measured(lot: Lot, roll: Name, to_repeat: [Name]) -> Text {
  requests = to_repeat.filter_map(name => request_for(name, lot.rolls[name]))
  reply(requests, "{roll} {describe_test(lot.rolls[roll])}")
}

// Asks for a roll's next reading, with the words that the answer begins with.
fn request_for(roll: Name, test: Test) -> Text? {
  match test {
    :untested => "MEASURE {roll}"
    :doubted(_, doubt) => "REPEAT {roll} 2 {doubt.name}"
    :disputed(_, _) => "REPEAT {roll} 3 disagrees"
    :single(_) | :confirmed(_) | :erratic(_) | :set_aside => none
  }
}

fn reply(details: [Text], outcome: Str) -> Text {
  var text = ""
  for line in details { text.add("{line}\n") }

  text + "OK {outcome}"
}

fn describe_lot(name: Name, lot: Lot) -> Text {
  terms = lot.terms
  "LOT {name} RECIPE {lot.recipe} SQUARE {millimeters(lot.square)}"
    + " LENGTH {describe_target(terms.length)} WIDTH {describe_target(terms.width)}"
    + " GROUPS {terms.max_groups} ROLLS {lot.rolls.size}"
}

fn describe_target(target: Target) -> Text {
  "{millimeters(target.size)}-{millimeters(target.under)}+{millimeters(target.over)}"
}

fn describe_test(test: Test) -> Text {
  match test {
    :untested => "untested"
    :single(reading) => "measured {describe_readings([reading])}"
    :doubted(reading, _) => "doubted {describe_readings([reading])}"
    :disputed(first, second) => "disputed {describe_readings([first, second])}"
    :confirmed(readings) => "confirmed {describe_readings(readings)}"
    :erratic(readings) => "erratic {describe_readings(readings)}"
    :set_aside => "set_aside"
  }
}

fn describe_readings(readings: [Reading]) -> Text {
  readings.map(reading => "{millimeters(reading.length)}x{millimeters(reading.width)}").join(" ")
}

fn millimeters(amount: Millimeters) -> Text { amount.text().without_trailing_zeros() }
