// Parses a line into a request. README.md lists the commands.
import ./names { Name }
import ./rejection { Rejection }
import ./sizing { GroupLimit, Length, Millimeters, Target, Terms, Tolerance }
import ./washes { Reading }

pub type Request =
  | new_lot(name: Name, recipe: Name, square: Length, terms: Terms)
  | use_lot(Name)
  | status
  | add_rolls(List<Name>)
  | add_late_rolls(List<Name>)
  | drop_roll(Name)
  | set_aside(Name)
  | retest(Name)
  | choose_recipe(Name)
  | change_recipe(Name)
  | measure(roll: Name, number: Int, reading: Reading)
  | plan
  | approve
  | sheet
  | withdraw
  | set_terms(Terms)
  | list_lots(after: Name?)
  | delete_lot(Name)
  | help

table Command | usage: Str {
  new         | "NEW lot RECIPE name SQUARE mm LENGTH mm-under+over WIDTH mm-under+over GROUPS most"
  use         | "USE lot"
  lots        | "LOTS [after]"
  delete      | "DELETE lot"
  status      | "STATUS"
  terms       | "TERMS LENGTH mm-under+over WIDTH mm-under+over GROUPS most"
  rolls       | "ROLLS roll..."
  late        | "LATE roll..."
  drop        | "DROP roll"
  recipe      | "RECIPE name"
  change      | "CHANGE RECIPE name"
  measure     | "MEASURE roll length width"
  repeat      | "REPEAT roll number length width"
  retest      | "RETEST roll"
  aside       | "ASIDE roll"
  plan        | "PLAN"
  approve     | "APPROVE"
  sheet       | "SHEET"
  withdraw    | "WITHDRAW"
  help        | "HELP"
}

pub fn usages() -> List<Text> { Command.all.map(command => Text(command.usage)) + ["QUIT"] }

// Returns the token from a line such as "LOGIN 9f2c…".
pub fn parse_login(line: [u8]) -> Text? {
  labeled("LOGIN", (try line.utf8()).words().list()) catch _ { return none }
}

pub fn is_quit(line: [u8]) -> Bool { line.trim().equals_no_case_ascii("QUIT") }

// A word that's no command may be a mistyped NEW or USE.
pub fn may_be_choice_of_lot(line: [u8]) -> Bool {
  line.words().first() is not none and command_of(line) is some(:new | :use) | none
}

pub fn is_choice_of_recipe(line: [u8]) -> Bool { command_of(line) is some(:recipe | :change) }

fn command_of(line: [u8]) -> Command? {
  Command.from_name((try line.words().first()).utf8_lossy().lower_ascii())
}

pub fn parse(line: [u8]) -> Request {
  command = command_of(line) else fail Rejection.unknown_command
  text = line.utf8() else fail Rejection.not_utf8
  words = text.words().list()
  arguments = words[1..]
  match (command, arguments) {
    (:new, _) => parse_new_lot(arguments)
    (:use, [lot]) => :use_lot(parse_name(lot))
    (:status, []) => :status
    (:rolls, [_, ..]) => :add_rolls(arguments.map(roll => parse_name(roll)))
    (:late, [_, ..]) => :add_late_rolls(arguments.map(roll => parse_name(roll)))
    (:drop, [roll]) => :drop_roll(parse_name(roll))
    (:aside, [roll]) => :set_aside(parse_name(roll))
    (:retest, [roll]) => :retest(parse_name(roll))
    (:recipe, [recipe]) => :choose_recipe(parse_name(recipe))
    (:change, _) => :change_recipe(parse_name(labeled("RECIPE", arguments)))
    (:measure, [roll, length, width]) => :measure(parse_name(roll), 1, parse_reading(length, width))
    (:repeat, [roll, "2", length, width]) =>
      :measure(parse_name(roll), 2, parse_reading(length, width))
    (:repeat, [roll, "3", length, width]) =>
      :measure(parse_name(roll), 3, parse_reading(length, width))
    (:plan, []) => :plan
    (:approve, []) => :approve
    (:sheet, []) => :sheet
    (:withdraw, []) => :withdraw
    (:terms, _) => :set_terms(parse_terms(arguments))
    (:lots, []) => :list_lots(none)
    (:lots, [after]) => :list_lots(parse_name(after))
    (:delete, [lot]) => :delete_lot(parse_name(lot))
    (:help, []) => :help
    else => fail Rejection.usage
  }
}

fn parse_new_lot(words: [Str]) -> Request {
  [name, _, _, _, _, ..] = words else fail Rejection.usage
  :new_lot(
    parse_name(name),
    parse_name(labeled("RECIPE", words[1..3])),
    parse_length(labeled("SQUARE", words[3..5])),
    parse_terms(words[5..]),
  )
}

fn parse_terms(words: [Str]) -> Terms {
  if words.size != 6 { fail Rejection.usage }
  Terms {
    length: parse_target(labeled("LENGTH", words[0..2])) else fail Rejection.bad_target,
    width: parse_target(labeled("WIDTH", words[2..4])) else fail Rejection.bad_target,
    max_groups: parse_group_limit(labeled("GROUPS", words[4..6])) else fail Rejection.bad_groups,
  }
}

// Returns the value in a pair of words such as "SQUARE 500".
fn labeled(label: Str, words: [Str]) -> Text {
  [given, value] = words else fail Rejection.usage
  if not given.equals_no_case_ascii(label) { fail Rejection.usage }
  value
}

fn parse_name(word: Str) -> Name { Name.of(word) else fail Rejection.bad_name }

fn parse_group_limit(word: Str) -> GroupLimit? { GroupLimit.of(try word.parse_digits(10)) }

// Accepts the decimal comma that Turkish uses. There's at most one digit after it, so that "1,040"
// isn't taken for a length of about 1 mm.
fn parse_millimeters(word: Str) -> Millimeters? {
  number = word.replace(",", ".")
  (whole, tenths) = number.cut('.')
  if whole.parse_digits(10) is none or (tenths is some(digits) and digits.size != 1) { return none }
  Millimeters.read(number)
}

fn parse_length(word: Str) -> Length {
  millimeters = parse_millimeters(word) else fail Rejection.bad_length
  Length.of(millimeters) else fail Rejection.bad_length
}

fn parse_reading(length: Str, width: Str) -> Reading {
  Reading { length: parse_length(length), width: parse_length(width) }
}

// Reads a word such as "1040-10+15".
fn parse_target(word: Str) -> Target? {
  (size_text, tolerances) = word.cut('-')
  (under_text, over_text) = (try tolerances).cut('+')
  size = try Length.of(try parse_millimeters(size_text))
  under = try Tolerance.of(try parse_millimeters(under_text))
  over = try Tolerance.of(try parse_millimeters(try over_text))
  if under < size and over < size { Target { size, under, over } } else { none }
}
