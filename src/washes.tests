fn at(length: Length, width: Length) -> Reading { Reading { length, width } }

test "a reading has to be from half to one and a half times the square" {
  expect is_possible(at(250, 750), 500)
  expect not is_possible(each(at(249.9, 490), at(490, 750.1), at(48.5, 49.2)), 500)
}

fn after(readings: [Reading]) -> Test {
  var test = Test.untested
  for index, reading in readings { test = test.with_reading(index + 1, reading, 500) }

  test
}

test "a square that shrank by over 15% or grew by over 2% is doubted" {
  expect after([at(425, 510)]) is :single(_)
  expect after([each(at(424.9, 490), at(490, 424.9), at(510.1, 490), at(490, 510.1))])
    is :doubted(_, :unusual)
}

test "a second reading confirms the first if both sides are within 0.4% of the square" {
  expect after([at(400, 490), at(402, 488)]) == :confirmed([at(400, 490), at(402, 488)])
  expect after([at(400, 490), each(at(402.1, 490), at(400, 487.9))]) is :disputed(_, _)
}

test "a third reading settles a dispute, or shows that the roll is erratic" {
  (first, second) = (at(400, 490), at(404, 490))
  expect after([first, second, at(399, 490)]) == :confirmed([first, at(399, 490)])
  expect after([first, second, at(405, 490)]) == :confirmed([second, at(405, 490)])
  expect after([first, second, at(402, 490)]) == :confirmed([first, second, at(402, 490)])
  expect after([first, second, at(410, 490)]) is :erratic(_)
}

test "a test takes just the reading that it says it's waiting for" (test: Test) {
  number = each(0..=4)
  if test.next_number() == number {
    _ = test.with_reading(number, at(490, 490), 500)
  } else {
    expect test.with_reading(number, at(490, 490), 500) fails :not_asked
  }
}
