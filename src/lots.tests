import ./sizing { Target }

const terms = Terms {
  length: Target { size: 1000, under: 10, over: 10 },
  width: Target { size: 400, under: 4, over: 4 },
  max_groups: 2,
}

fn lot_of(names: [Name]) -> Lot {
  var lot = Lot("stone", 500, terms)
  lot.add_rolls(names)
  lot
}

test "a roll can't be added twice, even on one line" {
  var lot = lot_of(["a"])
  expect lot.add_rolls(["a"]) fails :roll_exists
  expect lot.add_rolls(["b", "b"]) fails :roll_exists
}

test "a lot holds a thousand rolls" {
  var lot = lot_of(List.filled_by(1_000, i => Name("r{i}")))
  expect lot.add_rolls(["extra"]) fails :too_many_rolls
}

test "dropping a roll keeps the others in order" {
  var lot = lot_of(["a", "b", "c"])
  lot.drop_roll("a")
  expect lot.rolls.keys() == ["b", "c"]
  expect lot.drop_roll("a") fails :no_such_roll
}
