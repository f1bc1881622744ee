fn at(length: Length, width: Length) -> Reading { Reading { length, width } }

test "a reading has to be from half to one and a half times the square" {
  expect is_possible(at(250, 750), 500)
  expect not is_possible(each(at(249.9, 490), at(490, 750.1), at(48.5, 49.2)), 500)
}
