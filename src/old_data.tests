// Dialogues about lots that an earlier release saved, and that no command can make today.
import bytes
import codec
import system { FakeDisk }
import server/rules
import server/saved_state
import ./lots { Lot }
import ./plans
import ./rejection { Rejection }
import ./replies
import ./sample_lots { jeans, trusted_lot, with_approval }
import ./session { Session }
import ./sizing { Target, Terms }
import ./state { database }
import ./talk { reply_to }
import ./washes { Reading, Test }

with Fs, Disk, FileInfo, FileControl = FakeDisk.new()

fn approved_earlier(lot: Lot) -> Lot { with_approval(lot, plans.propose(lot).patterns, number: 7) }

// Returns a dialogue in which the lot and its recipe have been chosen.
fn dialogue_about(lot: Lot) -> Session {
  _ = database.change(rules.no_caller(), (state, _) => state.add_lot("A", lot))
  var dialogue = Session("ayse")
  for request in ["USE A", "RECIPE {lot.recipe}"] { _ = dialogue.respond(request) }

  dialogue
}

// ## Lots from before DROP and ASIDE checked for outliers

// The median was 485 until a fifth roll was dropped. Now it's 495, which is 5 points from R2.
fn lot_with_outlier() -> Lot {
  trusted_lot([(485, 490), (470, 490), (495, 490), (495, 490)])
}

fn expect_repeat_before_approval(edit dialogue: Session) {
  expect reply_to(edit dialogue, "PLAN").starts_with("REPEAT R2 2 outlier\nERR unmeasured")
  expect dialogue.respond("APPROVE") fails Rejection.no_plan
  expect dialogue.respond("STATUS").contains("ROLL R2 doubted 470x490\n")
  expect dialogue.respond("REPEAT R2 2 471 490") == "OK R2 confirmed 470x490 471x490"
  expect dialogue.respond("PLAN").ends_with("GROUPS 3 EXCEPTIONS 0")
  expect dialogue.respond("APPROVE").contains("OK APPROVED ")
}

test "an outlier that an earlier release left trusted is asked for again before there's a plan" {
  with saved_state.Store = database.open_in("data") {
    var dialogue = dialogue_about(lot_with_outlier())
    expect_repeat_before_approval(edit dialogue)
  }
}

test "a sheet that was approved with an outlier reads as it did, until it's withdrawn" {
  with saved_state.Store = database.open_in("data") {
    var dialogue = dialogue_about(approved_earlier(lot_with_outlier()))
    expect dialogue.respond("SHEET").contains("ROLL R2 FINISHES 1040.2 BY 419.8\nOK APPROVED 7 ")
    expect dialogue.respond("WITHDRAW") == "OK WITHDRAWN 7"
    expect_repeat_before_approval(edit dialogue)
  }
}

// ## Lots from before a reading with no median was doubted

// Neither reading has a median to be checked by.
fn lot_of_two() -> Lot { trusted_lot([(485, 495), (484, 495)]) }

const sheet_of_two = """
  GROUP 1 LENGTH +3.2% WIDTH +1.0% ROLLS 2
  ROLL R1 FINISHES 1041.1 BY 420
  ROLL R2 FINISHES 1038.9 BY 420
  """

fn expect_both_repeated(edit dialogue: Session) {
  expect reply_to(edit dialogue, "PLAN")
    .starts_with("REPEAT R1 2 unchecked\nREPEAT R2 2 unchecked\nERR unmeasured")
  expect dialogue.respond("REPEAT R1 2 485 495") == "OK R1 confirmed 485x495 485x495"
  expect dialogue.respond("REPEAT R2 2 484 495") == "OK R2 confirmed 484x495 484x495"
  expect dialogue.respond("PLAN").starts_with("{sheet_of_two}\nOK PROPOSED ")
  expect dialogue.respond("APPROVE").starts_with("{sheet_of_two}\nOK APPROVED ")
}

test "a small lot that an earlier release saved is read again before there's a plan" {
  with saved_state.Store = database.open_in("data") {
    var dialogue = dialogue_about(lot_of_two())
    expect_both_repeated(edit dialogue)
  }
}

test "a small lot that was approved on single readings keeps its sheet, until it's withdrawn" {
  with saved_state.Store = database.open_in("data") {
    var dialogue = dialogue_about(approved_earlier(lot_of_two()))
    expect dialogue.respond("SHEET").starts_with("{sheet_of_two}\nOK APPROVED 7 ")
    expect dialogue.respond("WITHDRAW") == "OK WITHDRAWN 7"
    expect_both_repeated(edit dialogue)
  }
}

test "a lot that was approved on single readings takes late rolls, and isn't checked again" {
  with saved_state.Store = database.open_in("data") {
    var dialogue = dialogue_about(approved_earlier(lot_of_two()))
    for request in ["LATE R3", "ASIDE R3"] { expect dialogue.respond(request) == "OK" }

    sheet = "{sheet_of_two}\nEXCEPTION R3 set_aside DELIVERY 2"
    expect dialogue.respond("PLAN").starts_with("{sheet}\nOK PROPOSED ")
    expect dialogue.respond("APPROVE").starts_with("{sheet}\nOK APPROVED ")
    expect dialogue.respond("WITHDRAW").starts_with("OK WITHDRAWN ")
    expect dialogue.respond("DROP R3") == "OK"
    expect_both_repeated(edit dialogue)
  }
}

// ## Lots from before a sideways square was doubted

const sideways = Test.single(Reading { length: 495, width: 485 })

fn lot_with_sideways() -> Lot {
  lots.with_tests(trusted_lot([(485, 495), (484, 495), (486, 495)]), [("R4", sideways)])
}

fn expect_sideways_repeated(edit dialogue: Session) {
  expect reply_to(edit dialogue, "PLAN").starts_with("REPEAT R4 2 sideways\nERR unmeasured")
  expect dialogue.respond("REPEAT R4 2 495 485") == "OK R4 confirmed 495x485 495x485"
  expect dialogue.respond("PLAN").contains("\nOK PROPOSED ")
}

test "a sideways square that an earlier release trusted is asked for again before there's a plan" {
  with saved_state.Store = database.open_in("data") {
    var dialogue = dialogue_about(lot_with_sideways())
    expect_sideways_repeated(edit dialogue)
  }
}

test "a late roll's sideways square that an earlier release trusted is asked for again" {
  with saved_state.Store = database.open_in("data") {
    var lot = approved_earlier(trusted_lot([(485, 495), (484, 495), (473, 495)]))
    lot.add_late_rolls(["R4"])
    var dialogue = dialogue_about(lots.with_tests(lot, [("R4", sideways)]))
    expect_sideways_repeated(edit dialogue)
  }
}

test "a sheet that was approved with a sideways square reads as it did, until it's withdrawn" {
  with saved_state.Store = database.open_in("data") {
    var dialogue = dialogue_about(approved_earlier(lot_with_sideways()))
    expect dialogue.respond("SHEET") == """
      GROUP 1 LENGTH +1.0% WIDTH +3.1% ROLLS 1
      ROLL R4 FINISHES 1039.9 BY 420
      GROUP 2 LENGTH +3.1% WIDTH +1.0% ROLLS 3
      ROLL R1 FINISHES 1040.1 BY 420
      ROLL R2 FINISHES 1037.9 BY 420
      ROLL R3 FINISHES 1042.2 BY 420
      OK APPROVED 7 BY ayse AT {Moment.epoch()} LOT A RECIPE stone GROUPS 2 EXCEPTIONS 0
      """
    expect dialogue.respond("WITHDRAW") == "OK WITHDRAWN 7"
    expect_sideways_repeated(edit dialogue)
  }
}

// ## Lots from before an approval saved its terms

// These rows are in hex, and have the layout of `LotV1`. No release writes that any more, so they
// can't be made again.
fn lot_from_row(row: Str) -> Lot {
  cell = codec.from_hex(row.replace("\n", "")) else panic("the row is in hex")
  bytes.read_row<Lot>(cell) else panic("an old row has to be readable")
}

const row_of_one_delivery = """
  8925045a12b416b17bfa875493eaa0f0a656d285a71fad42766b0fa05ecba202c5b598fb18200a18390a1ec061083ea1
  68060160446179736566425231c1ca3982c5b598fb19f212195613425232c1ca3982c5b598fb19e812195613425233c1
  ca3982c5b598fb197a1219561301447461c59f60006019881383f405c5b598fb0283f963d4b3fcfa1864186419a02883
  f963d4b3fcfa18321832196810
  """

const row_of_two_deliveries = """
  8925045a12b416b17bfa875493eaa0f0a656d285a71fad42766b0fa05ecb601ea090083ea16806036044617973656c42
  5231c1ca3982c5b598fb19f212195613425232c1ca3982c5b598fb19e812195613425233c1ca3982c5b598fb197a1219
  5613425234c1ca3982c5b598fb191013194c13425235c1ca3982c5b598fb194c13196013425236c05b6b01447461c59f
  6642523402425235024252360301a105a71fad42766b0fa05ecba202c5b598fb18200a18390a1e6071083ea168060260
  446179736519881383f405c5b598fb0283f963d4b3fcfa1864186419a02883f963d4b3fcfa18321832196810
  """

const sheet_of_two_deliveries = """
  GROUP 1 LENGTH +3.2% WIDTH +1.0% ROLLS 3
  ROLL R1 FINISHES 1041.1 BY 420
  ROLL R2 FINISHES 1038.9 BY 420
  ROLL R4 FINISHES 1047.5 BY 419.1 DELIVERY 2
  GROUP 2 LENGTH +5.7% WIDTH +1.0% ROLLS 1
  ROLL R3 FINISHES 1039.9 BY 420
  EXCEPTION R5 no_group LENGTH +1.2% WIDTH +0.8% DELIVERY 2
  EXCEPTION R6 late
  OK APPROVED 3 BY ayse AT 2027-03-01T09:00:00.036Z LOT A RECIPE taş GROUPS 2 EXCEPTIONS 2
  """

test "an old row is read with its history, and each approval gets the lot's terms" {
  lot = lot_from_row(row_of_two_deliveries)
  expect lot.terms == Terms { ..jeans, max_groups: 2 } and (lot.serial, lot.withdrawals) == (1, 1)
  expect lot.approvals().map(it => (it.number, it.terms)) == [(2, lot.terms), (3, lot.terms)]
  expect replies.approved("A", lot) == sheet_of_two_deliveries
}

test "an old row's lines read as they did after a change of terms" {
  with saved_state.Store = database.open_in("data") {
    var dialogue = dialogue_about(lot_from_row(row_of_two_deliveries))
    expect dialogue.respond("TERMS LENGTH 1060-10+30 WIDTH 430-5+5 GROUPS 3") == "OK"
    expect dialogue.respond("SHEET") == """
      CUT TO LENGTH 1060-10+30 WIDTH 430-5+5
      DELIVERY 1 WAS FOR LENGTH 1040-10+10 WIDTH 420-5+5
      DELIVERY 2 WAS FOR LENGTH 1040-10+10 WIDTH 420-5+5
      {sheet_of_two_deliveries}
      """
  }
}

test "an old row's late rolls get a group of their own under a higher limit" {
  with saved_state.Store = database.open_in("data") {
    var dialogue = dialogue_about(lot_from_row(row_of_one_delivery))
    for request in ["LATE R4 R5", "MEASURE R4 492 495", "MEASURE R5 494 496"] {
      _ = dialogue.respond(request)
    }

    expect dialogue.respond("TERMS LENGTH 1040-10+10 WIDTH 420-5+5 GROUPS 3") == "OK"
    sheet = """
      {sheet_of_two}
      GROUP 2 LENGTH +5.7% WIDTH +1.0% ROLLS 1
      ROLL R3 FINISHES 1039.9 BY 420
      GROUP 3 LENGTH +1.4% WIDTH +0.9% ROLLS 2
      ROLL R4 FINISHES 1037.7 BY 419.5 DELIVERY 2
      ROLL R5 FINISHES 1041.9 BY 420.4 DELIVERY 2
      """
    expect dialogue.respond("PLAN").starts_with("{sheet}\nOK PROPOSED ")
    expect dialogue.respond("APPROVE").starts_with("{sheet}\nOK APPROVED ")
  }
}

// ## Lots from before TERMS checked a `no_group` enlargement

test "a lot keeps terms that a `no_group` roll doesn't meet, but isn't given them again" {
  with saved_state.Store = database.open_in("data") {
    one_group = Terms { ..jeans, max_groups: 1 }
    lot = approved_earlier(trusted_lot([(485, 495), (485, 495), (473, 495)], one_group))
    taken = Terms { ..one_group, length: Target { size: 1040, under: 0, over: 20 } }
    var dialogue = dialogue_about(lots.with_terms(lot, taken))
    expect dialogue.respond("STATUS").contains(" LENGTH 1040-0+20 WIDTH 420-5+5 GROUPS 1 ")
    expect dialogue.respond("SHEET").starts_with("""
      CUT TO LENGTH 1040-0+20 WIDTH 420-5+5
      DELIVERY 1 WAS FOR LENGTH 1040-10+10 WIDTH 420-5+5
      GROUP 1 LENGTH +3.1% WIDTH +1.0% ROLLS 2
      ROLL R1 FINISHES 1040.1 BY 420
      ROLL R2 FINISHES 1040.1 BY 420
      EXCEPTION R3 no_group LENGTH +5.7% WIDTH +1.0%
      OK APPROVED 7
      """)

    expect reply_to(edit dialogue, "TERMS LENGTH 1040-0+20 WIDTH 420-5+5 GROUPS 2")
      .starts_with("MISFIT R3 FINISHES 1039.9 BY 420\nERR approved ")
    expect dialogue.respond("TERMS LENGTH 1040-0.1+20 WIDTH 420-5+5 GROUPS 2") == "OK"
  }
}
