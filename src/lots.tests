import random
import ./sample_lots { untested_lot, with_approval }

// ## Lots that no method could make

// A lot with any tests at all, as an earlier release might have saved it.
pub fn as_saved(recipe: Name, square: Length, terms: Terms, rolls: Map<Name, Test>) -> Lot {
  Lot { recipe, square, terms, rolls }
}

// The lot with these tests, whatever doubts their readings would have raised.
pub fn with_tests(take lot: Lot, tests: [(Name, Test)]) -> Lot {
  for (roll, test) in tests { lot.rolls[roll] = test }

  lot
}

// The lot with these terms, whether or not they'd be refused.
pub fn with_terms(lot: Lot, terms: Terms) -> Lot { Lot { ..lot, terms } }

// ## Rolls

test "a roll can't be added twice, even on one line" {
  var lot = untested_lot(["a"])
  expect lot.add_rolls(["a"]) fails :roll_exists
  expect lot.add_rolls(["b", "b"]) fails :roll_exists
}

test "a lot holds a thousand rolls" {
  var lot = untested_lot(List.filled_by(1_000, i => Name("r{i}")))
  expect lot.add_rolls(["extra"]) fails :too_many_rolls
}

test "late rolls count toward the thousand" {
  var lot = untested_lot(List.filled_by(999, i => Name("r{i}")))
  for _, edit test in lot.rolls { test = :set_aside }

  lot = with_approval(lot)
  expect lot.add_late_rolls(["a", "b"]) fails :too_many_rolls
  lot.add_late_rolls(["a"])
  expect lot.add_late_rolls(["b"]) fails :too_many_rolls
}

test "dropping a roll keeps the others in order" {
  var lot = untested_lot(["a", "b", "c"])
  _ = lot.drop_roll("a")
  expect lot.rolls.keys() == ["b", "c"]
  expect lot.drop_roll("a") fails :no_such_roll
}

// ## Doubt

fn Lot.measure_first(edit self, roll: Name, length: Length, width: Length) -> List<Name> {
  @measure(@recipe, roll, 1, Reading { length, width })
}

test "a square over 3 points from the median is doubted, in either direction" {
  var lot = untested_lot(["a", "b", "c", "d", "e", "f"])
  for roll in ["a", "b", "c"] { expect lot.measure_first(Name(roll), 480, 490) == [] }
  expect lot.measure_first("d", 465, 505) == []
  expect lot.measure_first("e", 495.1, 490) == ["e"]
  expect lot.measure_first("f", 480, 474.9) == ["f"]
}

test "a slip in the first square is noticed once there are others to compare it with" {
  var lot = untested_lot(["a", "b", "c"])
  expect lot.measure_first("a", 458, 490) == []
  expect lot.measure_first("b", 485, 490) == []
  expect lot.measure_first("c", 484, 490) == ["a"]
}

test "of an even number of squares, the median is the longer of the middle two" {
  var lot = untested_lot(["a", "b", "c", "d"])
  expect lot.measure_first("a", 470, 490) == [] and lot.measure_first("b", 470, 490) == []
  expect lot.measure_first("c", 490, 490) == ["c"]
  expect lot.measure_first("d", 490, 490) == ["a", "b"]
}

// The cloth shrinks by 1.3 to 3.5 points more one way than the other, and all its squares are
// alike.
test "whichever square is typed sideways, that one is doubted, and no other" (seed: u64) {
  var rng = random.new(seed)
  rolls = List.filled_by(3 + rng.below(8), i => Name("r{i}"))
  (slipped, is_longer) = (rolls[rng.below(rolls.size)], rng.below(2) == 0)
  (shorter, gap) = (4_500 + rng.below(300), 75 + rng.below(90))
  var lot = untested_lot(rolls), doubted = List<Name>()
  for roll in rolls {
    short = Length.units(shorter + rng.below(11))
    long = Length.units(shorter + gap + rng.below(11))
    (length, width) = if is_longer != (roll == slipped) { (long, short) } else { (short, long) }
    doubted += lot.measure_first(roll, length, width)
  }

  expect doubted == [slipped]
}
