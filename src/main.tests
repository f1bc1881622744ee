// These tests run the real main on a simulated network, disk and clock.
import tasks
import server/scenarios { set_disk_fault, wait, write_bytes }
import ./scenes/client {
  details_of, refusal_of, restart, send, send_all, sign_in, sign_in_to, token_of,
}
import ./scenes/setups {
  add_late_rolls, approve_at_limit, approve_first_delivery, expect_approved_as_shown,
  first_delivery, jeans, make_lot, new_lot, read_twice, share_late_plan, share_lot, share_plan,
  three_groups, with_late_lines,
}

with scenarios

const wider_terms = "TERMS LENGTH 1000-20+20 WIDTH 400-4+4 GROUPS 2"

pub fn with_server(scenario: fn()) {
  tokens = "TOKENS=ayse:{token_of("ayse")},emre:{token_of("emre")}"
  scenarios.run(main, settings: ["--listen", "127.0.0.1:8090", tokens], scenario)
}

test "a line that's too long closes the connection" {
  with_server(() => {
    sign_in("ayse")
    reply = write_bytes("ayse", "x".repeat(5_000), 1s)
    expect reply.bytes().starts_with("ERR too_long") and reply.is_closed()
  })
}

test "without a good token, the connection is closed and no command runs" {
  with_server(() => {
    (opening, answer) = each(("LOGIN guess", "ERR wrong_token"), (new_lot, "ERR login_first"))
    reply = write_bytes("stranger", "{opening}\n{new_lot}\n", 1s)
    expect reply.bytes().contains(answer) and reply.is_closed()

    sign_in("ayse")
    expect send("ayse", new_lot).starts_with("OK LOT PO-1")
  })
}

test "a technician stays connected through a typo and a wash, until they quit" {
  with_server(() => {
    sign_in("emre", "emre")
    expect send("emre", "NWE") == "ERR unknown_command"
    wait(90m)
    reply = write_bytes("emre", "quit\r\n", 1s)
    expect reply.bytes() == "OK goodbye\n" and reply.is_closed()
  })
}

test "wider tolerances keep the tests, need a new plan, and can merge groups" {
  with_server(() => {
    share_plan()
    send_all("emre", [wider_terms])
    expect send("ayse", "APPROVE") == "ERR plan_outdated"
    expect send("ayse", "PLAN").ends_with("GROUPS 1 EXCEPTIONS 0")
  })
}

test "HELP shows how to write each command" {
  with_server(() => {
    sign_in("ayse")
    expect send("ayse", "MEASURE a") == "ERR usage"
    expect send("ayse", "help").contains("USAGE MEASURE roll length width\n")
    expect send("ayse", "help").contains("USAGE LATE roll...\n")
  })
}

// ## Late rolls

test "late rolls are counted in the lot's line, and are exceptions on the standing sheet" {
  with_server(() => {
    sheet = approve_first_delivery()
    expect send("ayse", "LATE R4 R5 R6 R7 R8") == "OK"
    late = ["R4", "R5", "R6", "R7", "R8"]
    line = "LOT A {three_groups} ROLLS 8 APPROVED 1 LATE 5"
    expect send("ayse", "STATUS")
      .ends_with("473x495\n{late.map(roll => "ROLL {roll} untested\n").join("")}OK {line}")
    expect send("ayse", "USE A") == "OK {line}" and send("ayse", "LOTS") == "{line}\nOK END"
    expect send("ayse", "SHEET") == with_late_lines(sheet, late)
  })
}

test "LATE is refused as ROLLS is, and then adds no roll" {
  with_server(() => {
    sheet = approve_first_delivery()
    expect send("ayse", each("LATE R4 R1", "LATE R4 R4")) == "ERR roll_exists"
    expect send("ayse", "LATE R4 ?") == "ERR bad_name" and send("ayse", "LATE") == "ERR usage"
    expect send("ayse", "PLAN") == "ERR approved" and send("ayse", "SHEET") == sheet
    send_all("ayse", ["WITHDRAW"])
    expect send("ayse", "LATE R4") == "ERR not_approved"
  })
}

test "only a late roll can be changed, and dropping it leaves the sheet as it was" {
  with_server(() => {
    sheet = approve_first_delivery()
    send_all("ayse", ["LATE R4"])
    edits = ["DROP R1", "ASIDE R2", "RETEST R3", "MEASURE R9 485 495", "REPEAT R1 2 485 495"]
    for request in edits[..] + ["ROLLS R5", "DELETE A"] {
      expect send("ayse", request) == "ERR approved"
    }

    send_all("ayse", ["MEASURE R4 488 494", "RETEST R4", "MEASURE R4 487 494", "ASIDE R4"])
    expect send("ayse", "SHEET") == with_late_lines(sheet, ["R4"])
    expect send("ayse", "DROP R4") == "OK" and send("ayse", "SHEET") == sheet
    expect send("ayse", "USE A") == "OK LOT A {three_groups} ROLLS 3 APPROVED 1"
  })
}

// These move the median to 489, which is 3.2 points from R3.
fn move_median_from_r3() {
  send_all("ayse", ["LATE R4 R5 R6 R7"])
  expect send("ayse", "MEASURE R4 449 495") == "REPEAT R4 2 outlier\nOK R4 doubted 449x495"
  expect send("ayse", "REPEAT R4 2 489 495")
    == "REPEAT R4 3 disagrees\nOK R4 disputed 449x495 489x495"
  expect send("ayse", "REPEAT R4 3 489 495") == "OK R4 confirmed 489x495 489x495"
  for roll in ["R5", "R6", "R7"] {
    expect send("ayse", "MEASURE {roll} 490 495") == "OK {roll} measured 490x495"
  }
}

test "a late roll is doubted by the whole lot's median, and an approved one only once it's withdrawn" {
  with_server(() => {
    _ = approve_first_delivery()
    move_median_from_r3()
    expect send("ayse", "STATUS").contains("ROLL R3 measured 473x495\n")
    expect send("ayse", "WITHDRAW") == "OK WITHDRAWN 1"
    expect send("ayse", "PLAN") == "REPEAT R3 2 outlier\nERR unmeasured"
  })
}

test "if a roll is waiting at a withdrawal, the approved ones are checked once it's read" {
  with_server(() => {
    _ = approve_first_delivery()
    move_median_from_r3()
    send_all("ayse", ["LATE R8", "WITHDRAW"])
    expect send("ayse", "MEASURE R8 490 495") == "REPEAT R3 2 outlier\nOK R8 measured 490x495"
  })
}

test "a late roll is read twice if the lot still has no median" {
  with_server(() => {
    share_lot("a")
    read_twice("ayse", [("a", "485 495")])
    send_all("ayse", ["PLAN", "APPROVE", "LATE b c", "MEASURE b 484 495"])
    expect send("ayse", each("DROP c", "ASIDE c")) == "REPEAT b 2 unchecked\nOK"
  })
}

test "after WITHDRAW no roll is late, and a plan starts afresh" {
  with_server(() => {
    _ = approve_first_delivery()
    send_all("ayse", ["LATE R4", "MEASURE R4 488 494"])
    expect send("ayse", "WITHDRAW") == "OK WITHDRAWN 1"
    expect send("ayse", "STATUS").ends_with(" ROLLS 4")
    plan = send("ayse", "PLAN")
    expect plan.starts_with("GROUP 1 LENGTH +2.9% WIDTH +1.1% ROLLS 3\n")
    expect plan.contains("ROLL R4 FINISHES 1044.5 BY 419.5\n") and not plan.contains("DELIVERY")
  })
}

// ## Planning and approving late rolls

fn measure_second_delivery() {
  send_all("ayse", ["LATE R4 R5 R6 R7 R8"])
  expect send("ayse", "PLAN")
    == "MEASURE R4\nMEASURE R5\nMEASURE R6\nMEASURE R7\nMEASURE R8\nERR unmeasured"
  for square in ["R4 488 494", "R5 474 495", "R6 492 495", "R7 494 496", "R8 484 483"] {
    expect send("ayse", "MEASURE {square}").starts_with("OK")
  }
}

const two_deliveries = """
  GROUP 1 LENGTH +3.2% WIDTH +1.0% ROLLS 3
  ROLL R1 FINISHES 1041.1 BY 420
  ROLL R2 FINISHES 1038.9 BY 420
  ROLL R4 FINISHES 1047.5 BY 419.1 DELIVERY 2
  GROUP 2 LENGTH +5.7% WIDTH +1.0% ROLLS 2
  ROLL R3 FINISHES 1039.9 BY 420
  ROLL R5 FINISHES 1042.1 BY 420 DELIVERY 2
  GROUP 3 LENGTH +1.4% WIDTH +0.9% ROLLS 2
  ROLL R6 FINISHES 1037.7 BY 419.5 DELIVERY 2
  ROLL R7 FINISHES 1041.9 BY 420.4 DELIVERY 2
  EXCEPTION R8 no_group LENGTH +3.3% WIDTH +3.5% DELIVERY 2
  """

test "late rolls join the approved groups or make new ones, once that's approved" {
  with_server(() => {
    first = approve_first_delivery()
    measure_second_delivery()
    restart()
    sign_in_to("A", "emre", "emre")
    counts = "LOT A RECIPE taş GROUPS 3 EXCEPTIONS 1"
    expect send("emre", "PLAN") == "{two_deliveries}\nOK PROPOSED {counts}"
    expect send("emre", "SHEET") == with_late_lines(first, ["R4", "R5", "R6", "R7", "R8"])

    second = send("emre", "APPROVE")
    expect second.starts_with("{two_deliveries}\nOK APPROVED 2 BY emre AT ")
      and second.ends_with(counts)
    restart()
    sign_in_to("A", "cutter")
    expect send("cutter", "SHEET") == second and send("cutter", "PLAN") == "ERR approved"
    expect send("cutter", "STATUS").ends_with("ROLLS 8 APPROVED 2")
  })
}

test "a third delivery adds to the second, and after WITHDRAW they count from 1 again" {
  with_server(() => {
    _ = approve_first_delivery()
    measure_second_delivery()
    send_all("ayse", ["PLAN", "APPROVE", "LATE R9 R10", "MEASURE R9 491 495", "ASIDE R10"])
    expect send("ayse", "RETEST R8") == "ERR approved"
    three_deliveries = two_deliveries
        .replace("+0.9% ROLLS 2", "+0.9% ROLLS 3")
        .replace("EXCEPTION R8", "ROLL R9 FINISHES 1035.6 BY 419.5 DELIVERY 3\nEXCEPTION R8")
      + "\nEXCEPTION R10 set_aside DELIVERY 3"
    expect send("ayse", "PLAN")
      == "{three_deliveries}\nOK PROPOSED LOT A RECIPE taş GROUPS 3 EXCEPTIONS 2"
    expect send("ayse", "APPROVE").starts_with("{three_deliveries}\nOK APPROVED 3 ")

    expect send("ayse", "WITHDRAW") == "OK WITHDRAWN 3"
    send_all("ayse", ["DROP R3", "DROP R5", "PLAN", "APPROVE", "LATE R3", "ASIDE R3"])
    plan = send("ayse", "PLAN")
    expect plan.count("DELIVERY") == 1 and plan.contains("EXCEPTION R3 set_aside DELIVERY 2\n")
  })
}

test "a late roll joins the closest approved group, and of two the lower number" {
  with_server(() => {
    sign_in("ayse")
    make_lot("B", ["488 495", "483 495", "477 493", "477 493"], three_groups)
    send_all("ayse", ["PLAN", "APPROVE", "LATE R5 R6", "MEASURE R5 481 494", "MEASURE R6 481 493"])
    expect send("ayse", "PLAN") == """
      GROUP 1 LENGTH +3.0% WIDTH +1.0% ROLLS 3
      ROLL R1 FINISHES 1045.5 BY 420
      ROLL R2 FINISHES 1034.8 BY 420
      ROLL R5 FINISHES 1030.5 BY 419.1 DELIVERY 2
      GROUP 2 LENGTH +4.8% WIDTH +1.4% ROLLS 3
      ROLL R3 FINISHES 1039.8 BY 419.9
      ROLL R4 FINISHES 1039.8 BY 419.9
      ROLL R6 FINISHES 1048.5 BY 419.9 DELIVERY 2
      OK PROPOSED LOT B RECIPE taş GROUPS 2 EXCEPTIONS 0
      """
  })
}

test "an approved roll isn't checked again when a later delivery is planned or approved" {
  with_server(() => {
    _ = approve_first_delivery()
    move_median_from_r3()
    plan = send("ayse", "PLAN")
    expect plan.contains("ROLL R4 FINISHES 1049.7 BY 420 DELIVERY 2\nGROUP 2 ")
    expect plan.contains("GROUP 3 LENGTH +2.0% WIDTH +1.0% ROLLS 3\n")
    expect plan.count("FINISHES 1039.6 BY 420 DELIVERY 2\n") == 3
    expect details_of(send("ayse", "APPROVE")) == details_of(plan)
    expect send("ayse", "WITHDRAW") == "OK WITHDRAWN 2"
    expect send("ayse", "PLAN") == "REPEAT R3 2 outlier\nERR unmeasured"
  })
}

test "a plan for late rolls is refused once they're approved, or more have come" {
  with_server(() => {
    share_late_plan()
    sheet = send("emre", "APPROVE")
    expect sheet.contains("OK APPROVED 2 BY emre ") and send("ayse", "APPROVE") == "ERR approved"
    send_all("ayse", ["LATE R5", "MEASURE R5 474 495", "PLAN"])
    send_all("emre", ["LATE R6"])
    expect send("ayse", "APPROVE") == "ERR plan_outdated"
    expect send("ayse", "SHEET") == with_late_lines(sheet, ["R5", "R6"])
  })
}

test "a plan is refused if the lot has been approved since, though it has late rolls again" {
  with_server(() => {
    share_late_plan()
    send_all("emre", ["APPROVE", "LATE R5"])
    expect send("ayse", "APPROVE") == "ERR plan_outdated"
  })
}

test "when two technicians approve late rolls at once, they make one delivery" {
  with_server(() => {
    share_late_plan()
    replies = simulate(only: [], () => tasks.map(["ayse", "emre"], name => send(name, "APPROVE")))
    expect replies.has("ERR approved") and replies.has(send("ayse", "SHEET"))
  })
}

test "however an approval races with another late roll, that roll stays late" {
  with_server(() => {
    share_late_plan()
    (approval, _) = simulate(only: [], () => {
      tasks.all(() => send("ayse", "APPROVE"), () => send_all("emre", ["LATE R5", "ASIDE R5"]))
    })

    sheet = send("ayse", "SHEET")
    expect sheet.contains("EXCEPTION R5 late\n")
    expect (approval.contains("OK APPROVED 2 ") and sheet.contains("ROLL R4 "))
      or (approval == "ERR plan_outdated" and sheet.contains("EXCEPTION R4 late\n"))
  })
}

test "whatever fails, a delivery is approved whole or stays late, and a confirmed one is kept" {
  with_server(() => {
    share_late_plan()
    (before, plan) = (send("ayse", "SHEET"), send("ayse", "PLAN"))
    reply = simulate(() => send("ayse", "APPROVE"))

    sign_in_to("A", "cutter")
    sheet = send("cutter", "SHEET")
    if reply.contains("OK APPROVED") { expect sheet == reply }
    if reply == "ERR not_saved" { expect sheet == before }
    expect sheet == before
      or (details_of(sheet) == details_of(plan) and sheet.contains("OK APPROVED 2 BY ayse"))
  })
}

// ## Changing an approved lot's terms

fn terms_line(length: Str, groups: Int, width: Str = "420-5+5") -> Text {
  "TERMS LENGTH {length} WIDTH {width} GROUPS {groups}"
}

const one_more_group = terms_line("1040-10+10", 3)

// The sheet as it's printed once its deliveries were for these other lengths.
fn resized(
  sheet: Str,
  length: Str,
  earlier: [Str] = ["1040-10+10"],
  width: Str = "420-5+5",
) -> Text {
  var top = "CUT TO LENGTH {length} WIDTH {width}\n"
  for index, was in earlier {
    top += "DELIVERY {index + 1} WAS FOR LENGTH {was} WIDTH 420-5+5\n"
  }

  top + sheet
}

// Neither of these squares suits an approved group of lot A.
const late_pair: List<Str> = ["492 495", "494 496"]

const with_third_group = """
  {first_delivery}
  GROUP 3 LENGTH +1.4% WIDTH +0.9% ROLLS 2
  ROLL R4 FINISHES 1037.7 BY 419.5 DELIVERY 2
  ROLL R5 FINISHES 1041.9 BY 420.4 DELIVERY 2
  """

test "a higher limit gives late rolls a group of their own, even after a power failure" {
  with_server(() => {
    sheet = approve_at_limit()
    add_late_rolls(late_pair)
    expect send("ayse", "PLAN").count(" no_group ") == 2
    expect send("ayse", one_more_group) == "OK"

    if each(false, true) { restart() }
    sign_in("again")
    line = "LOT A {three_groups} ROLLS 5 APPROVED 1 LATE 2"
    expect send("again", "USE A") == "OK {line}" and send("again", "LOTS") == "{line}\nOK END"
    expect send("again", "STATUS").ends_with(line)
    expect send("again", "SHEET") == with_late_lines(sheet, ["R4", "R5"])
    expect send("again", "PLAN")
      == "{with_third_group}\nOK PROPOSED LOT A RECIPE taş GROUPS 3 EXCEPTIONS 0"
    expect send("again", "APPROVE").starts_with("{with_third_group}\nOK APPROVED 2 ")
  })
}

test "wider tolerances let a late roll join a group, and stay once the approval has gone" {
  with_server(() => {
    _ = approve_at_limit()
    add_late_rolls(late_pair)
    expect send("ayse", terms_line("1040-10+20", 2)) == "OK"
    lines = first_delivery
        .replace("ROLLS 2", "ROLLS 3")
        .replace("GROUP 2", "ROLL R4 FINISHES 1056.1 BY 420 DELIVERY 2\nGROUP 2")
      + "\nEXCEPTION R5 no_group LENGTH +1.7% WIDTH +0.8% DELIVERY 2"
    expect send("ayse", "PLAN").starts_with(resized("{lines}\nOK PROPOSED ", "1040-10+20"))
    expect send("ayse", "APPROVE").starts_with(resized("{lines}\nOK APPROVED 2 ", "1040-10+20"))
    expect send("ayse", each("WITHDRAW", "CHANGE RECIPE enzim")) == "OK WITHDRAWN 2"
    expect send("ayse", "STATUS").ends_with("LENGTH 1040-10+20 WIDTH 420-5+5 GROUPS 2 ROLLS 5")
  })
}

test "new terms are no delivery, and tighter ones keep a later roll out of a group" {
  with_server(() => {
    sheet = approve_at_limit()
    expect send("ayse", terms_line("1040-5+5", 3)) == "OK"
    expect send("ayse", "PLAN") == "ERR approved"
    expect send("ayse", "SHEET") == resized(sheet, "1040-5+5")
    send_all("ayse", ["LATE R4", "MEASURE R4 488 494"])
    expect send("ayse", "PLAN") == """
      CUT TO LENGTH 1040-5+5 WIDTH 420-5+5
      DELIVERY 1 WAS FOR LENGTH 1040-10+10 WIDTH 420-5+5
      {first_delivery}
      GROUP 3 LENGTH +2.4% WIDTH +1.2% ROLLS 1
      ROLL R4 FINISHES 1039.4 BY 419.9 DELIVERY 2
      OK PROPOSED LOT A RECIPE taş GROUPS 3 EXCEPTIONS 0
      """
  })
}

test "a plan for late rolls is refused under other terms, but not if the same are sent again" {
  with_server(() => {
    share_late_plan(late_pair, jeans)
    expect send("emre", one_more_group) == "OK"
    expect send("ayse", "APPROVE") == "ERR plan_outdated"
    send_all("ayse", ["PLAN"])
    expect send("emre", one_more_group) == "OK"
    expect send("ayse", "APPROVE").starts_with("{with_third_group}\nOK APPROVED 2 ")
  })
}

test "a plan is still good if the terms are changed back" {
  with_server(() => {
    share_late_plan(late_pair, jeans)
    send_all("emre", [terms_line("1060-10+20", 3), terms_line("1040-10+10", 2)])
    expect send("ayse", "APPROVE").contains("OK APPROVED 2 ")
  })
}

test "TERMS can't take the limit on groups below the number that are approved" {
  with_server(() => {
    _ = approve_at_limit()
    expect send("ayse", terms_line("1040-10+10", 1)) == "NEEDS GROUPS 2\nERR approved"
    expect send("ayse", terms_line("1040-10+10", 13)) == "ERR bad_groups"
    expect send("ayse", "STATUS").ends_with("GROUPS 2 ROLLS 3 APPROVED 1")
    for groups in [12, 2] {
      expect send("ayse", terms_line("1040-10+10", groups)) == "OK"
    }

    add_late_rolls(late_pair)
    send_all("ayse", [one_more_group, "PLAN", "APPROVE"])
    expect send("ayse", terms_line("1040-10+10", 2)) == "NEEDS GROUPS 3\nERR approved"
  })
}

// Before rounding, R1 finishes at 1041.08 by 419.96, and R2 at 1038.94.
test "terms are refused if they would leave an approved roll out of tolerance" {
  with_server(() => {
    sheet = approve_at_limit()
    (r1, r2) = ("MISFIT R1 FINISHES 1041.1 BY 420", "MISFIT R2 FINISHES 1038.9 BY 420")
    (length, width, misfits) = each(
      ("1040-10+1", "420-5+5", "{r1}"),
      ("1040-1+10", "420-5+5", "{r2}"),
      ("1040-10+10", "420-0+5", "{r1}\n{r2}\nMISFIT R3 FINISHES 1039.9 BY 420"),
      (
        "1100-1.1+1.1",
        "420-5+5",
        "MISFIT R1 FINISHES 1101.1 BY 420\nMISFIT R2 FINISHES 1098.9 BY 420",
      ),
    )
    expect send("ayse", terms_line(length, 3, width)) == "{misfits}\nERR approved"
    expect send("ayse", "USE A") == "OK LOT A {jeans} ROLLS 3 APPROVED 1"
    expect send("ayse", terms_line("1040-1.1+1.1", 2, "420-0.1+0")) == "OK"
    expect send("ayse", "SHEET") == resized(sheet, "1040-1.1+1.1", width: "420-0.1+0")
  })
}

test "new sizes leave the approved lines as they are, and are used for late rolls" {
  with_server(() => {
    sheet = approve_at_limit()
    expect send("ayse", terms_line("1060-10+10", 2, "430-5+5")) == "OK"
    expect send("ayse", "SHEET") == resized(sheet, "1060-10+10", width: "430-5+5")
    send_all("ayse", ["LATE R4", "MEASURE R4 473 495"])
    plan = send("ayse", "PLAN")
    lines = first_delivery.replace("ROLLS 1", "ROLLS 2")
    expect plan.starts_with(resized(lines, "1060-10+10", width: "430-5+5"))
    expect plan.contains("\nROLL R4 FINISHES 1059.9 BY 430 DELIVERY 2\nOK PROPOSED ")
    expect_approved_as_shown("A", plan)
  })
}

test "an approved exception keeps its line, though new terms would let it join a group" {
  with_server(() => {
    share_late_plan(late_pair, jeans)
    sheet = send("ayse", "APPROVE")
    expect sheet.count(" no_group ") == 2
    expect send("emre", terms_line("1040-10+30", 3)) == "OK"
    expect send("emre", "SHEET") == resized(sheet, "1040-10+30", ["1040-10+10", "1040-10+10"])
  })
}

test "however an approval races with new terms, late rolls are approved only as they were shown" {
  with_server(() => {
    share_late_plan(late_pair, jeans)
    (before, plan) = (send("ayse", "SHEET"), send("ayse", "PLAN"))
    (approval, change) = simulate(only: [], () => {
      tasks.all(() => send("ayse", "APPROVE"), () => send("emre", terms_line("1040-10+20", 3)))
    })

    sheet = send("ayse", "SHEET")
    expect change == "OK"
    if approval == "ERR plan_outdated" {
      expect sheet == resized(before, "1040-10+20")
    } else {
      expect details_of(approval) == details_of(plan)
      expect sheet == resized(approval, "1040-10+20", ["1040-10+10", "1040-10+10"])
    }
  })
}

test "when the approval of a new group races with a lower limit, only one of them succeeds" {
  with_server(() => {
    share_late_plan(late_pair, jeans)
    send_all("ayse", [one_more_group, "PLAN"])
    (approval, change) = simulate(only: [], () => {
      tasks.all(() => send("ayse", "APPROVE"), () => send("emre", terms_line("1040-10+10", 2)))
    })

    expect (approval.contains("OK APPROVED 2 ") and change == "NEEDS GROUPS 3\nERR approved")
      or (approval == "ERR plan_outdated" and change == "OK")
  })
}

test "whatever fails, new terms cost no approval and no test, and confirmed ones are kept" {
  with_server(() => {
    share_late_plan(late_pair, jeans)
    (sheet, before) = (send("ayse", "SHEET"), send("ayse", "STATUS"))
    after = before.replace("1040-10+10", "1060-10+20").replace("GROUPS 2", "GROUPS 3")
    reply = simulate(() => send("ayse", terms_line("1060-10+20", 3)))

    sign_in_to("A", "cutter")
    status = send("cutter", "STATUS")
    if reply == "OK" { expect status == after }
    if reply == "ERR not_saved" { expect status == before }
    expect [(before, sheet), (after, resized(sheet, "1060-10+20"))].has(
      (status, send("cutter", "SHEET"))
    )
  })
}

// ## A sheet says which sizes to cut

test "after a change of size, a sheet begins with the sizes to cut and those of each delivery" {
  with_server(() => {
    first = approve_at_limit()
    expect send("ayse", terms_line("1000-10+10", 2)) == "OK"
    if each(false, true) { restart() }
    sign_in("again")
    send_all("again", ["USE A", "RECIPE taş"])
    top = """
      CUT TO LENGTH 1000-10+10 WIDTH 420-5+5
      DELIVERY 1 WAS FOR LENGTH 1040-10+10 WIDTH 420-5+5
      """
    expect send("again", "SHEET") == "{top}\n{first}"

    send_all("again", ["LATE R4", "MEASURE R4 489.3 495"])
    lines = first_delivery
      .replace("ROLLS 2", "ROLLS 3")
      .replace("GROUP 2", "ROLL R4 FINISHES 1009.9 BY 420 DELIVERY 2\nGROUP 2")
    expect send("again", "PLAN").starts_with("{top}\n{lines}\nOK PROPOSED ")
    expect send("again", "APPROVE").starts_with("{top}\n{lines}\nOK APPROVED 2 ")

    expect send("again", terms_line("1000-10+15", 2)) == "OK"
    expect send("again", "SHEET").starts_with("""
      CUT TO LENGTH 1000-10+15 WIDTH 420-5+5
      DELIVERY 1 WAS FOR LENGTH 1040-10+10 WIDTH 420-5+5
      DELIVERY 2 WAS FOR LENGTH 1000-10+10 WIDTH 420-5+5
      {lines}
      OK APPROVED 2
      """)

    send_all("again", ["WITHDRAW"])
    expect send("again", "PLAN").starts_with("GROUP 1 ")
  })
}

test "a sheet is the same to the byte under another limit, or once its size is changed back" {
  with_server(() => {
    sheet = approve_at_limit()
    expect send("ayse", one_more_group) == "OK" and send("ayse", "SHEET") == sheet
    send_all("ayse", [terms_line("1060-10+10", 3), one_more_group])
    expect send("ayse", "SHEET") == sheet
  })
}

test "only the deliveries that were for other sizes are named" {
  with_server(() => {
    _ = approve_at_limit()
    send_all("ayse", [terms_line("1040-10+10", 2, "430-5+5"), "LATE R4", "ASIDE R4"])
    send_all("ayse", ["PLAN", "APPROVE", one_more_group])
    expect send("ayse", "SHEET").starts_with("""
      CUT TO LENGTH 1040-10+10 WIDTH 420-5+5
      DELIVERY 2 WAS FOR LENGTH 1040-10+10 WIDTH 430-5+5
      {first_delivery}
      """)
  })
}

// ## A square that's read sideways

test "a late roll's square is doubted if it's sideways" {
  with_server(() => {
    _ = approve_at_limit()
    send_all("ayse", ["LATE R4"])
    expect send("ayse", "MEASURE R4 495 485") == "REPEAT R4 2 sideways\nOK R4 doubted 495x485"
  })
}

// ## Terms that an approved sheet stands in the way of

// Ayşe approves lot A with one group, which R3 doesn't fit. Returns its sheet.
fn approve_with_exception() -> Text {
  sign_in("ayse")
  make_lot("A", ["485 495", "485 495", "473 495"], jeans.replace("GROUPS 2", "GROUPS 1"))
  send_all("ayse", ["PLAN"])
  sheet = send("ayse", "APPROVE")
  expect sheet.contains("\nEXCEPTION R3 no_group LENGTH +5.7% WIDTH +1.0%\n")
  sheet
}

test "terms are refused if a `no_group` line's enlargement would put its roll out of tolerance" {
  with_server(() => {
    sheet = approve_with_exception()
    expect send("ayse", terms_line("1040-0+20", 1))
      == "MISFIT R3 FINISHES 1039.9 BY 420\nERR approved"
    expect send("ayse", "SHEET") == sheet
    expect send("ayse", terms_line("1040-0.1+20", 1)) == "OK"
  })
}

test "refused terms get their reasons and advice to WITHDRAW, and only refused ROLLS offers LATE" {
  with_server(() => {
    _ = approve_at_limit()
    (request, reasons) = each(
      (
        terms_line("1040-1+1", 1),
        """
          NEEDS GROUPS 2
          MISFIT R1 FINISHES 1041.1 BY 420
          MISFIT R2 FINISHES 1038.9 BY 420
          """,
      ),
      (terms_line("1040-10+10", 1), "NEEDS GROUPS 2"),
      (terms_line("1100-1+2", 2, "430-5+5"), "MISFIT R2 FINISHES 1098.9 BY 430"),
    )
    expect send("ayse", request) == "{reasons}\nERR approved"
    refusal = refusal_of("ayse", request)
    expect refusal.contains(" WITHDRAW") and not refusal.upper_ascii().contains("LATE")
    expect send("ayse", "STATUS").ends_with("{jeans} ROLLS 3 APPROVED 1")

    expect send("ayse", "ROLLS R4") == "ERR approved"
    expect refusal_of("ayse", "ROLLS R4")
      == "ERR approved the lot is approved, so see its SHEET, send LATE to add rolls, or WITHDRAW to change it"
  })
}

test "misfits are in the sheet's order, with a range for two readings, and no delivery" {
  with_server(() => {
    _ = approve_at_limit()
    send_all("ayse", ["LATE R4 R5", "MEASURE R4 400 495", "REPEAT R4 2 401 495"])
    send_all("ayse", ["MEASURE R5 488 494", "PLAN", "APPROVE", "LATE R6", "MEASURE R6 488 494"])
    expect send("ayse", terms_line("1040-0+0", 2)) == """
      MISFIT R1 FINISHES 1041.1 BY 420
      MISFIT R2 FINISHES 1038.9 BY 420
      MISFIT R5 FINISHES 1047.5 BY 419.1
      MISFIT R3 FINISHES 1039.9 BY 420
      MISFIT R4 FINISHES 1038.3..1040.9 BY 420
      ERR approved
      """
  })
}

test "refused terms save nothing, so they get their reasons even if the disk is full" {
  with_server(() => {
    _ = approve_at_limit()
    set_disk_fault(:full)
    expect send("ayse", one_more_group) == "ERR not_saved"
    expect send("ayse", terms_line("1040-10+10", 1)) == "NEEDS GROUPS 2\nERR approved"
  })
}
