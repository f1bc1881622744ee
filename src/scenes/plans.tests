// What PLAN proposes for a lot that isn't approved.
import server/scenarios
import ../main { with_server }
import ./client { send, send_all, sign_in }
import ./setups { expect_approved_as_shown, jeans, make_lot, share_lot }

with scenarios

// ## Groups and exceptions

test "there's no plan until every roll is measured or set aside" {
  with_server(() => {
    share_lot("a b c")
    send_all("ayse", ["MEASURE a 400 490", "ASIDE c"])
    expect send("ayse", "PLAN") == "REPEAT a 2 unusual\nMEASURE b\nERR unmeasured"
    send_all("ayse", ["DROP a", "DROP b", "DROP c"])
    expect send("ayse", "PLAN") == "ERR no_rolls"
  })
}

test "a plan gives each group's enlargement and each exception's reason" {
  with_server(() => {
    share_lot("a b c d e f")
    send_all("ayse", ["MEASURE a 485 495", "MEASURE b 483 494", "MEASURE c 470 490"])
    send_all("ayse", ["MEASURE d 400 490", "REPEAT d 2 401 490", "MEASURE e 471 490", "ASIDE f"])
    expect send("emre", "PLAN") == """
      GROUP 1 LENGTH +3.3% WIDTH +1.1% ROLLS 2
      ROLL a FINISHES 1002 BY 400.4
      ROLL b FINISHES 997.9 BY 399.5
      GROUP 2 LENGTH +6.3% WIDTH +2.0% ROLLS 2
      ROLL c FINISHES 999.2 BY 399.8
      ROLL e FINISHES 1001.3 BY 399.8
      EXCEPTION d no_group LENGTH +24.8% WIDTH +2.0%
      EXCEPTION f set_aside
      OK PROPOSED LOT PO-1 RECIPE stone GROUPS 2 EXCEPTIONS 2
      """
  })
}

test "a roll with two readings is predicted as a range" {
  with_server(() => {
    share_lot("a")
    send_all("ayse", ["MEASURE a 401 500", "REPEAT a 2 400 500"])
    expect send("ayse", "PLAN").contains("ROLL a FINISHES 998.4..1000.9 BY 400\n")
  })
}

test "cloth that grows is planned smaller" {
  with_server(() => {
    sign_in("ayse")
    make_lot("A", [], untested: 3)
    for square in ["R1 505 500", "R2 504 500", "R3 506 500"] {
      expect send("ayse", "MEASURE {square}").starts_with("OK")
    }

    expect send("ayse", "PLAN") == """
      GROUP 1 LENGTH -1.0% WIDTH +0.0% ROLLS 3
      ROLL R1 FINISHES 1039.9 BY 420
      ROLL R2 FINISHES 1037.8 BY 420
      ROLL R3 FINISHES 1042 BY 420
      OK PROPOSED LOT A RECIPE taş GROUPS 1 EXCEPTIONS 0
      """
  })
}

// ## A group's enlargement is the middle of what its rolls allow

test "a roll that has a group to itself gets the middle of what it allows" {
  with_server(() => {
    sign_in("ayse")
    make_lot("A", ["478 486", "475 486", "487 484"], jeans.replace("GROUPS 2", "GROUPS 3"))
    plan = send("ayse", "PLAN")
    expect plan == """
      GROUP 1 LENGTH +2.6% WIDTH +3.3% ROLLS 1
      ROLL R3 FINISHES 1039.3 BY 420
      GROUP 2 LENGTH +4.9% WIDTH +2.9% ROLLS 2
      ROLL R1 FINISHES 1043 BY 420.1
      ROLL R2 FINISHES 1036.4 BY 420.1
      OK PROPOSED LOT A RECIPE taş GROUPS 2 EXCEPTIONS 0
      """
    expect_approved_as_shown("A", plan)
  })
}

test "a group's enlargement in width is the middle of what its rolls allow" {
  with_server(() => {
    sign_in("ayse")
    make_lot("B", ["480 476", "480 488", "480 477"])
    expect send("ayse", "PLAN") == """
      GROUP 1 LENGTH +4.1% WIDTH +2.4% ROLLS 1
      ROLL R2 FINISHES 1039.3 BY 419.8
      GROUP 2 LENGTH +4.1% WIDTH +4.9% ROLLS 2
      ROLL R1 FINISHES 1039.3 BY 419.4
      ROLL R3 FINISHES 1039.3 BY 420.3
      OK PROPOSED LOT B RECIPE taş GROUPS 2 EXCEPTIONS 0
      """
  })
}

test "with uneven tolerances, a group aims at the middle of the range" {
  with_server(() => {
    squares = ["478 490", "487 490", "477 490", "487 490"]
    sign_in("ayse")
    make_lot("C", squares, jeans.replace("1040-10+10", "1040-5+15"))
    expect send("ayse", "PLAN") == """
      GROUP 1 LENGTH +3.1% WIDTH +2.0% ROLLS 2
      ROLL R2 FINISHES 1044.4 BY 419.8
      ROLL R4 FINISHES 1044.4 BY 419.8
      GROUP 2 LENGTH +5.2% WIDTH +2.0% ROLLS 2
      ROLL R1 FINISHES 1045.9 BY 419.8
      ROLL R3 FINISHES 1043.8 BY 419.8
      OK PROPOSED LOT C RECIPE taş GROUPS 2 EXCEPTIONS 0
      """
  })
}

test "groups are in the middle with the rolls in another order, and one set aside" {
  with_server(() => {
    sign_in("ayse")
    make_lot("D", ["487 484", "475 486", "478 486"])
    send_all("ayse", ["ROLLS R4", "ASIDE R4"])
    expect send("ayse", "PLAN") == """
      GROUP 1 LENGTH +2.6% WIDTH +3.3% ROLLS 1
      ROLL R1 FINISHES 1039.3 BY 420
      GROUP 2 LENGTH +4.9% WIDTH +2.9% ROLLS 2
      ROLL R2 FINISHES 1036.4 BY 420.1
      ROLL R3 FINISHES 1043 BY 420.1
      EXCEPTION R4 set_aside
      OK PROPOSED LOT D RECIPE taş GROUPS 2 EXCEPTIONS 1
      """
  })
}

// Sending each of these rolls to the first of its closest groups would go round in a circle.
test "a roll that's held in its group stays there in the approved sheet" {
  with_server(() => {
    sign_in("ayse")
    send_all("ayse", ["NEW E RECIPE taş SQUARE 500 LENGTH 1040-8+8 WIDTH 420-4+4 GROUPS 3"])
    squares = [
      ("402.5 406.5", "403 408.5"),
      ("402 403.5", "402 404.5"),
      ("400 404", "401 404"),
      ("401 400", "402 400.5"),
      ("400.5 406.5", "401.5 407.5"),
      ("400.5 407", "400.5 407.5"),
      ("401.5 403.5", "402 403.5"),
      ("401.5 401", "403 402"),
      ("402 404", "403 405.5"),
      ("400.5 404", "400.5 404.5"),
      ("402 404.5", "402 406"),
    ]

    for index, (first, second) in squares {
      roll = "R{index + 1}"
      send_all("ayse", ["ROLLS {roll}", "MEASURE {roll} {first}", "REPEAT {roll} 2 {second}"])
    }

    expect_approved_as_shown("E", send("ayse", "PLAN"))
  })
}
