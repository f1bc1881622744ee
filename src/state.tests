// These tests break the rules on purpose. No command does, so nothing else would notice if one of
// them allowed too much.
import ./sample_lots { round_sizes, untested_lot, with_approval }
import ./sizing { Length, Terms }
import ./washes { Reading }

const other_terms = Terms { ..round_sizes, max_groups: 3 }

// These lots are too small for a median, so each roll is read twice.
fn measured(take lot: Lot, length: Length = 485) -> Lot {
  for number in 1..=2 {
    for roll in lot.rolls.keys() {
      _ = lot.measure(lot.recipe, roll, number, Reading { length, width: 490 })
    }
  }

  lot
}

fn approved_lot(recipe: Name) -> Lot { with_approval(measured(untested_lot(recipe: recipe))) }

// Whether the store's rules let `now` take the place of `was`.
fn may_save(was: Lot, now: Lot?) -> Bool {
  var before = State {}
  before.lots.put("A", was)
  var after = copy before
  if now is some(lot) { after.lots.put("A", lot) } else { after.lots.remove("A") }
  may_follow(before, after)
}

fn may_follow(before: State, after: State) -> Bool {
  var tx = saved_state.fake_tx("", Moment.epoch())
  saved_state.run_rules(before, after, edit tx)
  tx.broken_rule is none
}

test "the store refuses to replace or remove an approved lot" {
  stone = approved_lot("stone")
  expect not may_save(stone, approved_lot("enzyme"))
  expect not may_save(stone, with_approval(measured(untested_lot()), number: 2))
  expect not may_save(stone, none)

  var changed = copy stone
  _ = changed.change_recipe("enzyme")
  expect may_save(stone, changed) and may_save(changed, none)
}

test "an approved lot may stay as it is, or lose just its approval" {
  expect may_save(approved_lot("stone"), approved_lot("stone"))
  expect may_save(approved_lot("stone"), measured(untested_lot()))
}

test "no other unapproved lot can take an approved lot's place" {
  recipe = each(Name("stone"), Name("enzyme"))
  other = each(
    untested_lot(["a"], recipe: recipe),
    untested_lot(["b", "a"], recipe: recipe),
    untested_lot(recipe: recipe, square: 499),
    untested_lot(terms: other_terms, recipe: recipe),
  )
  expect not may_save(approved_lot("stone"), each(other, measured(other)))
}

test "an approved lot's tests go only with its recipe, and then all of them do" {
  other =
    each(untested_lot(), measured(untested_lot(), 484), measured(untested_lot(recipe: "enzyme")))
  expect not may_save(approved_lot("stone"), other)
}

fn with_late_roll(take lot: Lot) -> Lot {
  lot.add_late_rolls(["c"])
  lot
}

test "an approved lot may gain and lose late rolls, but nothing else may change with them" {
  (stone, with_late) = (approved_lot("stone"), with_late_roll(approved_lot("stone")))
  expect may_save(stone, with_late) and may_save(with_late, stone)

  other = each(
    with_approval(measured(untested_lot(), 484)),
    with_approval(measured(untested_lot(["b", "a"]))),
    with_approval(measured(untested_lot(["a"]))),
    with_approval(measured(untested_lot(square: 499))),
    with_approval(measured(untested_lot()), number: 2),
  )
  expect not may_save(stone, with_late_roll(other))
}

fn with_second_delivery(take lot: Lot) -> Lot {
  lot = with_late_roll(lot)
  _ = lot.set_aside("c")
  with_approval(lot, number: 2)
}

test "an approved lot may gain a delivery on top of the approval that it has, and never lose one" {
  (stone, twice) = (approved_lot("stone"), with_second_delivery(approved_lot("stone")))
  expect may_save(stone, twice)
  expect not may_save(twice, each(stone, with_late_roll(stone), twice.before_approval()))
  expect not may_save(
    stone,
    with_second_delivery(with_approval(measured(untested_lot()), number: 3)),
  )
  expect not may_save(stone, with_second_delivery(with_approval(measured(untested_lot(), 484))))
}

test "an approved lot's terms may change, but not those of its approval" {
  stone = approved_lot("stone")
  expect may_save(stone, lots.with_terms(stone, other_terms))
  expect not may_save(stone, with_approval(measured(untested_lot(terms: other_terms))))
}

test "a lot that loses its approval keeps its late rolls, as ordinary ones" {
  with_late = with_late_roll(approved_lot("stone"))
  expect not may_save(with_late, each(with_late.before_approval(), measured(untested_lot())))

  var withdrawn = copy with_late
  _ = withdrawn.withdraw()
  expect may_save(with_late, withdrawn)
}

test "the store refuses a new recipe that keeps a test, even if the lot isn't approved" {
  stone = measured(untested_lot())
  expect not may_save(stone, each(measured(untested_lot(recipe: "enzyme")), approved_lot("enzyme")))
  expect not may_save(stone, with_approval(untested_lot([], recipe: "enzyme")))
  expect may_save(stone, untested_lot(recipe: "enzyme")) and may_save(stone, none)
}

test "the store refuses to change a lot's serial, or to give one out twice" {
  expect not may_save(untested_lot(), untested_lot().with_serial(1))

  (serial, lots_made, is_allowed) = each((4, 4, true), (3, 4, false), (3, 3, false), (4, 3, false))
  before = State { lots_made: 3 }
  var after = State { lots_made }
  after.lots.put("A", untested_lot().with_serial(serial))
  expect may_follow(before, after) == is_allowed
  expect not may_follow(before, State { lots_made: 2 })
}

test "a lot from before there were serials isn't confused with a new one of its name" {
  var state = State {}
  state.lots.put("A", untested_lot())
  id = state.id_of("A")
  state.delete_lot(id)
  _ = state.add_lot("A", untested_lot())
  expect state.lot(id) fails :no_such_lot
}
