// Rolls that come after their lot was approved.
import tasks
import server/scenarios
import ../main { with_server }
import ./client { details_of, restart, send, send_all, sign_in, sign_in_to }
import ./setups {
  approve_at_limit, approve_first_delivery, make_lot, read_twice, share_late_plan, share_lot,
  three_groups, with_late_lines,
}

with scenarios

const two_deliveries = """
  GROUP 1 LENGTH +3.2% WIDTH +1.0% ROLLS 3
  ROLL R1 FINISHES 1041.1 BY 420
  ROLL R2 FINISHES 1038.9 BY 420
  ROLL R4 FINISHES 1047.5 BY 419.1 DELIVERY 2
  GROUP 2 LENGTH +5.7% WIDTH +1.0% ROLLS 2
  ROLL R3 FINISHES 1039.9 BY 420
  ROLL R5 FINISHES 1042.1 BY 420 DELIVERY 2
  GROUP 3 LENGTH +1.4% WIDTH +0.9% ROLLS 2
  ROLL R6 FINISHES 1037.7 BY 419.5 DELIVERY 2
  ROLL R7 FINISHES 1041.9 BY 420.4 DELIVERY 2
  EXCEPTION R8 no_group LENGTH +3.3% WIDTH +3.5% DELIVERY 2
  """

fn measure_second_delivery() {
  send_all("ayse", ["LATE R4 R5 R6 R7 R8"])
  expect send("ayse", "PLAN")
    == "MEASURE R4\nMEASURE R5\nMEASURE R6\nMEASURE R7\nMEASURE R8\nERR unmeasured"
  for square in ["R4 488 494", "R5 474 495", "R6 492 495", "R7 494 496", "R8 484 483"] {
    expect send("ayse", "MEASURE {square}").starts_with("OK")
  }
}

// These move the median to 489, which is 3.2 points from R3.
fn move_median_from_r3() {
  send_all("ayse", ["LATE R4 R5 R6 R7"])
  expect send("ayse", "MEASURE R4 449 495") == "REPEAT R4 2 outlier\nOK R4 doubted 449x495"
  expect send("ayse", "REPEAT R4 2 489 495")
    == "REPEAT R4 3 disagrees\nOK R4 disputed 449x495 489x495"
  expect send("ayse", "REPEAT R4 3 489 495") == "OK R4 confirmed 489x495 489x495"
  for roll in ["R5", "R6", "R7"] {
    expect send("ayse", "MEASURE {roll} 490 495") == "OK {roll} measured 490x495"
  }
}

// ## Adding late rolls

test "late rolls are counted in the lot's line, and are exceptions on the standing sheet" {
  with_server(() => {
    sheet = approve_first_delivery()
    expect send("ayse", "LATE R4 R5 R6 R7 R8") == "OK"
    late = ["R4", "R5", "R6", "R7", "R8"]
    line = "LOT A {three_groups} ROLLS 8 APPROVED 1 LATE 5"
    expect send("ayse", "STATUS")
      .ends_with("473x495\n{late.map(roll => "ROLL {roll} untested\n").join("")}OK {line}")
    expect send("ayse", "USE A") == "OK {line}" and send("ayse", "LOTS") == "{line}\nOK END"
    expect send("ayse", "SHEET") == with_late_lines(sheet, late)
  })
}

test "LATE is refused as ROLLS is, and then adds no roll" {
  with_server(() => {
    sheet = approve_first_delivery()
    expect send("ayse", each("LATE R4 R1", "LATE R4 R4")) == "ERR roll_exists"
    expect send("ayse", "LATE R4 ?") == "ERR bad_name" and send("ayse", "LATE") == "ERR usage"
    expect send("ayse", "PLAN") == "ERR approved" and send("ayse", "SHEET") == sheet
    send_all("ayse", ["WITHDRAW"])
    expect send("ayse", "LATE R4") == "ERR not_approved"
  })
}

test "only a late roll can be changed, and dropping it leaves the sheet as it was" {
  with_server(() => {
    sheet = approve_first_delivery()
    send_all("ayse", ["LATE R4"])
    edits = ["DROP R1", "ASIDE R2", "RETEST R3", "MEASURE R9 485 495", "REPEAT R1 2 485 495"]
    for request in edits[..] + ["ROLLS R5", "DELETE A"] {
      expect send("ayse", request) == "ERR approved"
    }

    send_all("ayse", ["MEASURE R4 488 494", "RETEST R4", "MEASURE R4 487 494", "ASIDE R4"])
    expect send("ayse", "SHEET") == with_late_lines(sheet, ["R4"])
    expect send("ayse", "DROP R4") == "OK" and send("ayse", "SHEET") == sheet
    expect send("ayse", "USE A") == "OK LOT A {three_groups} ROLLS 3 APPROVED 1"
  })
}

test "after WITHDRAW no roll is late, and a plan starts afresh" {
  with_server(() => {
    _ = approve_first_delivery()
    send_all("ayse", ["LATE R4", "MEASURE R4 488 494"])
    expect send("ayse", "WITHDRAW") == "OK WITHDRAWN 1"
    expect send("ayse", "STATUS").ends_with(" ROLLS 4")
    plan = send("ayse", "PLAN")
    expect plan.starts_with("GROUP 1 LENGTH +2.9% WIDTH +1.1% ROLLS 3\n")
    expect plan.contains("ROLL R4 FINISHES 1044.5 BY 419.5\n") and not plan.contains("DELIVERY")
  })
}

// ## Doubt

test "a late roll is doubted by the whole lot's median, and an approved one only once it's withdrawn" {
  with_server(() => {
    _ = approve_first_delivery()
    move_median_from_r3()
    expect send("ayse", "STATUS").contains("ROLL R3 measured 473x495\n")
    expect send("ayse", "WITHDRAW") == "OK WITHDRAWN 1"
    expect send("ayse", "PLAN") == "REPEAT R3 2 outlier\nERR unmeasured"
  })
}

test "if a roll is waiting at a withdrawal, the approved ones are checked once it's read" {
  with_server(() => {
    _ = approve_first_delivery()
    move_median_from_r3()
    send_all("ayse", ["LATE R8", "WITHDRAW"])
    expect send("ayse", "MEASURE R8 490 495") == "REPEAT R3 2 outlier\nOK R8 measured 490x495"
  })
}

test "a late roll is read twice if the lot still has no median" {
  with_server(() => {
    share_lot("a")
    read_twice("ayse", [("a", "485 495")])
    send_all("ayse", ["PLAN", "APPROVE", "LATE b c", "MEASURE b 484 495"])
    expect send("ayse", each("DROP c", "ASIDE c")) == "REPEAT b 2 unchecked\nOK"
  })
}

test "a late roll's square is doubted if it's sideways" {
  with_server(() => {
    _ = approve_at_limit()
    send_all("ayse", ["LATE R4"])
    expect send("ayse", "MEASURE R4 495 485") == "REPEAT R4 2 sideways\nOK R4 doubted 495x485"
  })
}

test "an approved roll isn't checked again when a later delivery is planned or approved" {
  with_server(() => {
    _ = approve_first_delivery()
    move_median_from_r3()
    plan = send("ayse", "PLAN")
    expect plan.contains("ROLL R4 FINISHES 1049.7 BY 420 DELIVERY 2\nGROUP 2 ")
    expect plan.contains("GROUP 3 LENGTH +2.0% WIDTH +1.0% ROLLS 3\n")
    expect plan.count("FINISHES 1039.6 BY 420 DELIVERY 2\n") == 3
    expect details_of(send("ayse", "APPROVE")) == details_of(plan)
    expect send("ayse", "WITHDRAW") == "OK WITHDRAWN 2"
    expect send("ayse", "PLAN") == "REPEAT R3 2 outlier\nERR unmeasured"
  })
}

// ## Planning a delivery

test "late rolls join the approved groups or make new ones, once that's approved" {
  with_server(() => {
    first = approve_first_delivery()
    measure_second_delivery()
    restart()
    sign_in_to("A", "emre", "emre")
    counts = "LOT A RECIPE taş GROUPS 3 EXCEPTIONS 1"
    expect send("emre", "PLAN") == "{two_deliveries}\nOK PROPOSED {counts}"
    expect send("emre", "SHEET") == with_late_lines(first, ["R4", "R5", "R6", "R7", "R8"])

    second = send("emre", "APPROVE")
    expect second.starts_with("{two_deliveries}\nOK APPROVED 2 BY emre AT ")
      and second.ends_with(counts)
    restart()
    sign_in_to("A", "cutter")
    expect send("cutter", "SHEET") == second and send("cutter", "PLAN") == "ERR approved"
    expect send("cutter", "STATUS").ends_with("ROLLS 8 APPROVED 2")
  })
}

test "a third delivery adds to the second, and after WITHDRAW they count from 1 again" {
  with_server(() => {
    _ = approve_first_delivery()
    measure_second_delivery()
    send_all("ayse", ["PLAN", "APPROVE", "LATE R9 R10", "MEASURE R9 491 495", "ASIDE R10"])
    expect send("ayse", "RETEST R8") == "ERR approved"
    three_deliveries = two_deliveries
        .replace("+0.9% ROLLS 2", "+0.9% ROLLS 3")
        .replace("EXCEPTION R8", "ROLL R9 FINISHES 1035.6 BY 419.5 DELIVERY 3\nEXCEPTION R8")
      + "\nEXCEPTION R10 set_aside DELIVERY 3"
    expect send("ayse", "PLAN")
      == "{three_deliveries}\nOK PROPOSED LOT A RECIPE taş GROUPS 3 EXCEPTIONS 2"
    expect send("ayse", "APPROVE").starts_with("{three_deliveries}\nOK APPROVED 3 ")

    expect send("ayse", "WITHDRAW") == "OK WITHDRAWN 3"
    send_all("ayse", ["DROP R3", "DROP R5", "PLAN", "APPROVE", "LATE R3", "ASIDE R3"])
    plan = send("ayse", "PLAN")
    expect plan.count("DELIVERY") == 1 and plan.contains("EXCEPTION R3 set_aside DELIVERY 2\n")
  })
}

test "a late roll joins the closest approved group, and of two the lower number" {
  with_server(() => {
    sign_in("ayse")
    make_lot("B", ["488 495", "483 495", "477 493", "477 493"], three_groups)
    send_all("ayse", ["PLAN", "APPROVE", "LATE R5 R6", "MEASURE R5 481 494", "MEASURE R6 481 493"])
    expect send("ayse", "PLAN") == """
      GROUP 1 LENGTH +3.0% WIDTH +1.0% ROLLS 3
      ROLL R1 FINISHES 1045.5 BY 420
      ROLL R2 FINISHES 1034.8 BY 420
      ROLL R5 FINISHES 1030.5 BY 419.1 DELIVERY 2
      GROUP 2 LENGTH +4.8% WIDTH +1.4% ROLLS 3
      ROLL R3 FINISHES 1039.8 BY 419.9
      ROLL R4 FINISHES 1039.8 BY 419.9
      ROLL R6 FINISHES 1048.5 BY 419.9 DELIVERY 2
      OK PROPOSED LOT B RECIPE taş GROUPS 2 EXCEPTIONS 0
      """
  })
}

// ## Approving a delivery

test "a plan for late rolls is refused once they're approved, or more have come" {
  with_server(() => {
    share_late_plan()
    sheet = send("emre", "APPROVE")
    expect sheet.contains("OK APPROVED 2 BY emre ") and send("ayse", "APPROVE") == "ERR approved"
    send_all("ayse", ["LATE R5", "MEASURE R5 474 495", "PLAN"])
    send_all("emre", ["LATE R6"])
    expect send("ayse", "APPROVE") == "ERR plan_outdated"
    expect send("ayse", "SHEET") == with_late_lines(sheet, ["R5", "R6"])
  })
}

test "a plan is refused if the lot has been approved since, though it has late rolls again" {
  with_server(() => {
    share_late_plan()
    send_all("emre", ["APPROVE", "LATE R5"])
    expect send("ayse", "APPROVE") == "ERR plan_outdated"
  })
}

test "when two technicians approve late rolls at once, they make one delivery" {
  with_server(() => {
    share_late_plan()
    replies = simulate(only: [], () => tasks.map(["ayse", "emre"], name => send(name, "APPROVE")))
    expect replies.has("ERR approved") and replies.has(send("ayse", "SHEET"))
  })
}

test "however an approval races with another late roll, that roll stays late" {
  with_server(() => {
    share_late_plan()
    (approval, _) = simulate(only: [], () => {
      tasks.all(() => send("ayse", "APPROVE"), () => send_all("emre", ["LATE R5", "ASIDE R5"]))
    })

    sheet = send("ayse", "SHEET")
    expect sheet.contains("EXCEPTION R5 late\n")
    expect (approval.contains("OK APPROVED 2 ") and sheet.contains("ROLL R4 "))
      or (approval == "ERR plan_outdated" and sheet.contains("EXCEPTION R4 late\n"))
  })
}

test "whatever fails, a delivery is approved whole or stays late, and a confirmed one is kept" {
  with_server(() => {
    share_late_plan()
    (before, plan) = (send("ayse", "SHEET"), send("ayse", "PLAN"))
    reply = simulate(() => send("ayse", "APPROVE"))

    sign_in_to("A", "cutter")
    sheet = send("cutter", "SHEET")
    if reply.contains("OK APPROVED") { expect sheet == reply }
    if reply == "ERR not_saved" { expect sheet == before }
    expect sheet == before
      or (details_of(sheet) == details_of(plan) and sheet.contains("OK APPROVED 2 BY ayse"))
  })
}
