// The lots that scenes of several subjects start from. A helper that only one subject needs is at
// the top of that subject's file.
import ./client { details_of, restart, send, send_all, sign_in, sign_in_to }

// ## Lot PO-1, in round sizes, which two technicians share

pub const new_lot = "NEW PO-1 RECIPE stone SQUARE 500 LENGTH 1000-10+10 WIDTH 400-4+4 GROUPS 2"
pub const lot_line = "LOT PO-1 RECIPE stone SQUARE 500 LENGTH 1000-10+10 WIDTH 400-4+4 GROUPS 2"

// Signs both technicians in, each on a connection with their name, to work on PO-1.
pub fn share_lot(rolls: Str) {
  for name in ["ayse", "emre"] { sign_in(name, name) }
  send_all("ayse", [new_lot, "ROLLS {rolls}"])
  send_all("emre", ["USE PO-1", "RECIPE stone"])
}

// In a lot of under three rolls, each square has to be read twice.
pub fn read_twice(connection: Str, squares: [(Str, Str)]) {
  for (roll, sides) in squares { send_all(connection, ["MEASURE {roll} {sides}"]) }
  for (roll, sides) in squares { send_all(connection, ["REPEAT {roll} 2 {sides}"]) }
}

// Leaves PO-1 measured, with its plan shown to both technicians.
pub fn share_plan() {
  share_lot("a b")
  read_twice("ayse", [("a", "485 495"), ("b", "470 490")])
  for name in ["ayse", "emre"] { send_all(name, ["PLAN"]) }
}

// ## Lots of jeans, which Ayşe makes

pub const jeans = "RECIPE taş SQUARE 500 LENGTH 1040-10+10 WIDTH 420-5+5 GROUPS 2"
pub const three_groups = "RECIPE taş SQUARE 500 LENGTH 1040-10+10 WIDTH 420-5+5 GROUPS 3"

// None of these squares is doubted.
pub const usual_three: List<Str> = ["485 495", "484 495", "486 495"]

// Ayşe makes a lot whose rolls R1, R2 and so on have these squares, with `untested` more after
// them. All are added before the first is measured.
pub fn make_lot(name: Str, squares: [Str], terms: Str = jeans, untested: Size = 0) {
  rolls = List.filled_by(squares.size + untested, index => "R{index + 1}")
  send_all("ayse", ["NEW {name} {terms}", "ROLLS {rolls.join(" ")}"])
  for index, square in squares { send_all("ayse", ["MEASURE {rolls[index]} {square}"]) }
}

// The plan has to be what APPROVE gives, and what SHEET gives after a restart.
pub fn expect_approved_as_shown(name: Str, plan: Str) {
  sheet = send("ayse", "APPROVE")
  expect details_of(sheet) == details_of(plan)

  restart()
  sign_in_to(name, "cutter")
  expect send("cutter", "SHEET") == sheet
}

// ## Lot A, which is approved and may have late rolls

pub const first_delivery = """
  GROUP 1 LENGTH +3.2% WIDTH +1.0% ROLLS 2
  ROLL R1 FINISHES 1041.1 BY 420
  ROLL R2 FINISHES 1038.9 BY 420
  GROUP 2 LENGTH +5.7% WIDTH +1.0% ROLLS 1
  ROLL R3 FINISHES 1039.9 BY 420
  """

// Ayşe approves lot A as number 1. Returns its sheet.
pub fn approve_first_delivery(terms: Str = three_groups) -> Text {
  sign_in("ayse")
  make_lot("A", ["485 495", "484 495", "473 495"], terms)
  send_all("ayse", ["PLAN"])
  sheet = send("ayse", "APPROVE")
  expect sheet.starts_with("{first_delivery}\nOK APPROVED 1 BY ayse ")
  sheet
}

// Ayşe approves lot A with all the groups that its limit allows. Returns its sheet.
pub fn approve_at_limit() -> Text { approve_first_delivery(jeans) }

// The sheet of lot A's first approval, once these rolls have come.
pub fn with_late_lines(sheet: Str, rolls: [Str]) -> Text {
  late = rolls.map(roll => "EXCEPTION {roll} late\n").join("")
  sheet
    .replace("OK APPROVED", "{late}OK APPROVED")
    .replace("EXCEPTIONS 0", "EXCEPTIONS {rolls.size}")
}

// Ayşe adds the late rolls R4, R5 and so on to lot A, and gives them these squares.
pub fn add_late_rolls(squares: [Str]) {
  rolls = List.filled_by(squares.size, index => "R{index + 4}")
  send_all("ayse", ["LATE {rolls.join(" ")}"])
  for index, square in squares { send_all("ayse", ["MEASURE {rolls[index]} {square}"]) }
}

// Leaves lot A with these late rolls, and its plan shown to both technicians.
pub fn share_late_plan(squares: [Str] = ["488 494"], terms: Str = three_groups) {
  _ = approve_first_delivery(terms)
  add_late_rolls(squares)
  sign_in_to("A", "emre", "emre")
  for name in ["ayse", "emre"] { send_all(name, ["PLAN"]) }
}
