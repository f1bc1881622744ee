import ./sample_lots { measured_lot, round_sizes }
import ./sizing { Length, Target, Terms }
import ./washes { Reading }

// Readings of a square that kept its width.
fn lengths(sides: [Length]) -> List<Reading> { sides.map(length => Reading { length, width: 500 }) }

fn longer_by(length: Int) -> Pattern { Pattern { length, width: 0 } }

test "a roll that two patterns suit joins the closer one, and an unused pattern has no group" {
  lot = measured_lot([("a", lengths([500, 500]))])
  sheet = make(lot, [longer_by(9), longer_by(-2), longer_by(50)], Map())
  expect sheet == Sheet { groups: [Group { pattern: longer_by(-2), rolls: ["a"] }], exceptions: [] }
}

test "a held roll stays with its pattern, but only if the plan has it and it suits the roll" {
  (held_with, joins) = each((9, 9), (8, -2), (50, -2))
  held = Map.of_pairs([(Name("a"), longer_by(held_with))])
  lot = measured_lot([("a", lengths([500, 500]))])
  sheet = make(lot, [longer_by(9), longer_by(-2), longer_by(50)], held)
  expect sheet.groups == [Group { pattern: longer_by(joins), rolls: ["a"] }]
}

test "each exception has its reason" {
  var lot = measured_lot([
    ("far", lengths([400, 400])),
    ("wild", lengths([400, 410, 420])),
    ("torn", []),
    ("open", lengths([400])),
  ])
  _ = lot.set_aside("torn")
  expect make(lot, [longer_by(0)], Map()).exceptions.map(exception => exception.reason)
    == [:no_group(longer_by(250)), :erratic, :set_aside, :unmeasured]
}

test "a roll whose two readings span more than the tolerance has no pattern" {
  tight = Terms { ..round_sizes, length: Target { size: 1000, under: 2, over: 2 } }
  sheet = make(measured_lot([("a", lengths([400, 402]))], tight), [longer_by(247)], Map())
  expect sheet.exceptions == [Exception { roll: "a", reason: :no_pattern }]
}

test "the enlargement that a `no_group` line gives would put its roll in a group" (loss: u8) {
  length = Length.units(4_200 - Int(loss))
  lot = measured_lot([("far", lengths([length, Length(length + 1.5)]))])
  expect make(lot, [], Map()).exceptions is [Exception { reason: :no_group(own), .. }]
    and make(lot, [own], Map()).groups == [Group { pattern: own, rolls: ["far"] }]
}
