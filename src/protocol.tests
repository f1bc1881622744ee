test "a length has one decimal at most, after a point or a comma" {
  expect parse_length(each("485.5", "485,5")) == 485.5
  expect parse_length("5000") == 5000
  expect parse_length(
    each("0", "5000.1", "1,040", "1.500", "-4", "+4", "4.", ".5", "1e2", "4.x")
  ) fails :bad_length
}

test "a target has a size and both tolerances" {
  expect parse_target("1040-0+12,5") == Target { size: 1040, under: 0, over: 12.5 }
  expect parse_target(each("1040", "1040-5", "1040+5-5", "10-10+1", "10-1+10", "9--1+1")) is none
}

test "commands and labels may be in either case" {
  expect parse("new A recipe r square 500 length 9-1+1 width 9-1+1 groups 2") is :new_lot(..)
  expect parse("NEW A RECIPE r SQUARE 500 WIDTH 9-1+1 LENGTH 9-1+1 GROUPS 2") fails :usage
  expect parse("NEW A RECIPE r SQUARE 500 LENGTH 9-1+1 WIDTH 9-1+1 GROUPS 0") fails :bad_groups
}

test "no words after a command make the parser panic" (command: Command, words: List<Text>) {
  _ = parse("{command.name} {words.join(" ")}") catch _ { return }
}
