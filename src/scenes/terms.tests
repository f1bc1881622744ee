// Changing a lot's sizes or its limit on groups with TERMS.
import tasks
import server/scenarios { set_disk_fault }
import ../main { with_server }
import ./client { details_of, refusal_of, restart, send, send_all, sign_in, sign_in_to }
import ./setups {
  add_late_rolls, approve_at_limit, expect_approved_as_shown, first_delivery, jeans, make_lot,
  share_late_plan, share_plan, three_groups, with_late_lines,
}

with scenarios

fn terms_line(length: Str, groups: Int, width: Str = "420-5+5") -> Text {
  "TERMS LENGTH {length} WIDTH {width} GROUPS {groups}"
}

const one_more_group = terms_line("1040-10+10", 3)

// Neither of these squares suits an approved group of lot A.
const late_pair: List<Str> = ["492 495", "494 496"]

const with_third_group = """
  {first_delivery}
  GROUP 3 LENGTH +1.4% WIDTH +0.9% ROLLS 2
  ROLL R4 FINISHES 1037.7 BY 419.5 DELIVERY 2
  ROLL R5 FINISHES 1041.9 BY 420.4 DELIVERY 2
  """

// The sheet as it's printed once its deliveries were for these other lengths.
fn resized(
  sheet: Str,
  length: Str,
  earlier: [Str] = ["1040-10+10"],
  width: Str = "420-5+5",
) -> Text {
  var top = "CUT TO LENGTH {length} WIDTH {width}\n"
  for index, was in earlier {
    top += "DELIVERY {index + 1} WAS FOR LENGTH {was} WIDTH 420-5+5\n"
  }

  top + sheet
}

// Ayşe approves lot A with one group, which R3 doesn't fit. Returns its sheet.
fn approve_with_exception() -> Text {
  sign_in("ayse")
  make_lot("A", ["485 495", "485 495", "473 495"], jeans.replace("GROUPS 2", "GROUPS 1"))
  send_all("ayse", ["PLAN"])
  sheet = send("ayse", "APPROVE")
  expect sheet.contains("\nEXCEPTION R3 no_group LENGTH +5.7% WIDTH +1.0%\n")
  sheet
}

// ## New terms go for the next plan

test "wider tolerances keep the tests, need a new plan, and can merge groups" {
  with_server(() => {
    share_plan()
    send_all("emre", [terms_line("1000-20+20", 2, "400-4+4")])
    expect send("ayse", "APPROVE") == "ERR plan_outdated"
    expect send("ayse", "PLAN").ends_with("GROUPS 1 EXCEPTIONS 0")
  })
}

test "a higher limit gives late rolls a group of their own, even after a power failure" {
  with_server(() => {
    sheet = approve_at_limit()
    add_late_rolls(late_pair)
    expect send("ayse", "PLAN").count(" no_group ") == 2
    expect send("ayse", one_more_group) == "OK"

    if each(false, true) { restart() }
    sign_in("again")
    line = "LOT A {three_groups} ROLLS 5 APPROVED 1 LATE 2"
    expect send("again", "USE A") == "OK {line}" and send("again", "LOTS") == "{line}\nOK END"
    expect send("again", "STATUS").ends_with(line)
    expect send("again", "SHEET") == with_late_lines(sheet, ["R4", "R5"])
    expect send("again", "PLAN")
      == "{with_third_group}\nOK PROPOSED LOT A RECIPE taş GROUPS 3 EXCEPTIONS 0"
    expect send("again", "APPROVE").starts_with("{with_third_group}\nOK APPROVED 2 ")
  })
}

test "wider tolerances let a late roll join a group, and stay once the approval has gone" {
  with_server(() => {
    _ = approve_at_limit()
    add_late_rolls(late_pair)
    expect send("ayse", terms_line("1040-10+20", 2)) == "OK"
    lines = first_delivery
        .replace("ROLLS 2", "ROLLS 3")
        .replace("GROUP 2", "ROLL R4 FINISHES 1056.1 BY 420 DELIVERY 2\nGROUP 2")
      + "\nEXCEPTION R5 no_group LENGTH +1.7% WIDTH +0.8% DELIVERY 2"
    expect send("ayse", "PLAN").starts_with(resized("{lines}\nOK PROPOSED ", "1040-10+20"))
    expect send("ayse", "APPROVE").starts_with(resized("{lines}\nOK APPROVED 2 ", "1040-10+20"))
    expect send("ayse", each("WITHDRAW", "CHANGE RECIPE enzim")) == "OK WITHDRAWN 2"
    expect send("ayse", "STATUS").ends_with("LENGTH 1040-10+20 WIDTH 420-5+5 GROUPS 2 ROLLS 5")
  })
}

test "new terms are no delivery, and tighter ones keep a later roll out of a group" {
  with_server(() => {
    sheet = approve_at_limit()
    expect send("ayse", terms_line("1040-5+5", 3)) == "OK"
    expect send("ayse", "PLAN") == "ERR approved"
    expect send("ayse", "SHEET") == resized(sheet, "1040-5+5")
    send_all("ayse", ["LATE R4", "MEASURE R4 488 494"])
    expect send("ayse", "PLAN") == """
      CUT TO LENGTH 1040-5+5 WIDTH 420-5+5
      DELIVERY 1 WAS FOR LENGTH 1040-10+10 WIDTH 420-5+5
      {first_delivery}
      GROUP 3 LENGTH +2.4% WIDTH +1.2% ROLLS 1
      ROLL R4 FINISHES 1039.4 BY 419.9 DELIVERY 2
      OK PROPOSED LOT A RECIPE taş GROUPS 3 EXCEPTIONS 0
      """
  })
}

test "whatever fails, new terms cost no approval and no test, and confirmed ones are kept" {
  with_server(() => {
    share_late_plan(late_pair, jeans)
    (sheet, before) = (send("ayse", "SHEET"), send("ayse", "STATUS"))
    after = before.replace("1040-10+10", "1060-10+20").replace("GROUPS 2", "GROUPS 3")
    reply = simulate(() => send("ayse", terms_line("1060-10+20", 3)))

    sign_in_to("A", "cutter")
    status = send("cutter", "STATUS")
    if reply == "OK" { expect status == after }
    if reply == "ERR not_saved" { expect status == before }
    expect [(before, sheet), (after, resized(sheet, "1060-10+20"))].has(
      (status, send("cutter", "SHEET"))
    )
  })
}

// ## A plan is approved only under its own terms

test "a plan for late rolls is refused under other terms, but not if the same are sent again" {
  with_server(() => {
    share_late_plan(late_pair, jeans)
    expect send("emre", one_more_group) == "OK"
    expect send("ayse", "APPROVE") == "ERR plan_outdated"
    send_all("ayse", ["PLAN"])
    expect send("emre", one_more_group) == "OK"
    expect send("ayse", "APPROVE").starts_with("{with_third_group}\nOK APPROVED 2 ")
  })
}

test "a plan is still good if the terms are changed back" {
  with_server(() => {
    share_late_plan(late_pair, jeans)
    send_all("emre", [terms_line("1060-10+20", 3), terms_line("1040-10+10", 2)])
    expect send("ayse", "APPROVE").contains("OK APPROVED 2 ")
  })
}

test "however an approval races with new terms, late rolls are approved only as they were shown" {
  with_server(() => {
    share_late_plan(late_pair, jeans)
    (before, plan) = (send("ayse", "SHEET"), send("ayse", "PLAN"))
    (approval, change) = simulate(only: [], () => {
      tasks.all(() => send("ayse", "APPROVE"), () => send("emre", terms_line("1040-10+20", 3)))
    })

    sheet = send("ayse", "SHEET")
    expect change == "OK"
    if approval == "ERR plan_outdated" {
      expect sheet == resized(before, "1040-10+20")
    } else {
      expect details_of(approval) == details_of(plan)
      expect sheet == resized(approval, "1040-10+20", ["1040-10+10", "1040-10+10"])
    }
  })
}

test "when the approval of a new group races with a lower limit, only one of them succeeds" {
  with_server(() => {
    share_late_plan(late_pair, jeans)
    send_all("ayse", [one_more_group, "PLAN"])
    (approval, change) = simulate(only: [], () => {
      tasks.all(() => send("ayse", "APPROVE"), () => send("emre", terms_line("1040-10+10", 2)))
    })

    expect (approval.contains("OK APPROVED 2 ") and change == "NEEDS GROUPS 3\nERR approved")
      or (approval == "ERR plan_outdated" and change == "OK")
  })
}

// ## A sheet keeps its lines, and says which sizes to cut

test "new sizes leave the approved lines as they are, and are used for late rolls" {
  with_server(() => {
    sheet = approve_at_limit()
    expect send("ayse", terms_line("1060-10+10", 2, "430-5+5")) == "OK"
    expect send("ayse", "SHEET") == resized(sheet, "1060-10+10", width: "430-5+5")
    send_all("ayse", ["LATE R4", "MEASURE R4 473 495"])
    plan = send("ayse", "PLAN")
    lines = first_delivery.replace("ROLLS 1", "ROLLS 2")
    expect plan.starts_with(resized(lines, "1060-10+10", width: "430-5+5"))
    expect plan.contains("\nROLL R4 FINISHES 1059.9 BY 430 DELIVERY 2\nOK PROPOSED ")
    expect_approved_as_shown("A", plan)
  })
}

test "an approved exception keeps its line, though new terms would let it join a group" {
  with_server(() => {
    share_late_plan(late_pair, jeans)
    sheet = send("ayse", "APPROVE")
    expect sheet.count(" no_group ") == 2
    expect send("emre", terms_line("1040-10+30", 3)) == "OK"
    expect send("emre", "SHEET") == resized(sheet, "1040-10+30", ["1040-10+10", "1040-10+10"])
  })
}

test "after a change of size, a sheet begins with the sizes to cut and those of each delivery" {
  with_server(() => {
    first = approve_at_limit()
    expect send("ayse", terms_line("1000-10+10", 2)) == "OK"
    if each(false, true) { restart() }
    sign_in("again")
    send_all("again", ["USE A", "RECIPE taş"])
    top = """
      CUT TO LENGTH 1000-10+10 WIDTH 420-5+5
      DELIVERY 1 WAS FOR LENGTH 1040-10+10 WIDTH 420-5+5
      """
    expect send("again", "SHEET") == "{top}\n{first}"

    send_all("again", ["LATE R4", "MEASURE R4 489.3 495"])
    lines = first_delivery
      .replace("ROLLS 2", "ROLLS 3")
      .replace("GROUP 2", "ROLL R4 FINISHES 1009.9 BY 420 DELIVERY 2\nGROUP 2")
    expect send("again", "PLAN").starts_with("{top}\n{lines}\nOK PROPOSED ")
    expect send("again", "APPROVE").starts_with("{top}\n{lines}\nOK APPROVED 2 ")

    expect send("again", terms_line("1000-10+15", 2)) == "OK"
    expect send("again", "SHEET").starts_with("""
      CUT TO LENGTH 1000-10+15 WIDTH 420-5+5
      DELIVERY 1 WAS FOR LENGTH 1040-10+10 WIDTH 420-5+5
      DELIVERY 2 WAS FOR LENGTH 1000-10+10 WIDTH 420-5+5
      {lines}
      OK APPROVED 2
      """)

    send_all("again", ["WITHDRAW"])
    expect send("again", "PLAN").starts_with("GROUP 1 ")
  })
}

test "a sheet is the same to the byte under another limit, or once its size is changed back" {
  with_server(() => {
    sheet = approve_at_limit()
    expect send("ayse", one_more_group) == "OK" and send("ayse", "SHEET") == sheet
    send_all("ayse", [terms_line("1060-10+10", 3), one_more_group])
    expect send("ayse", "SHEET") == sheet
  })
}

test "only the deliveries that were for other sizes are named" {
  with_server(() => {
    _ = approve_at_limit()
    send_all("ayse", [terms_line("1040-10+10", 2, "430-5+5"), "LATE R4", "ASIDE R4"])
    send_all("ayse", ["PLAN", "APPROVE", one_more_group])
    expect send("ayse", "SHEET").starts_with("""
      CUT TO LENGTH 1040-10+10 WIDTH 420-5+5
      DELIVERY 2 WAS FOR LENGTH 1040-10+10 WIDTH 430-5+5
      {first_delivery}
      """)
  })
}

// ## Terms that an approved sheet stands in the way of

test "TERMS can't take the limit on groups below the number that are approved" {
  with_server(() => {
    _ = approve_at_limit()
    expect send("ayse", terms_line("1040-10+10", 1)) == "NEEDS GROUPS 2\nERR approved"
    expect send("ayse", terms_line("1040-10+10", 13)) == "ERR bad_groups"
    expect send("ayse", "STATUS").ends_with("GROUPS 2 ROLLS 3 APPROVED 1")
    for groups in [12, 2] {
      expect send("ayse", terms_line("1040-10+10", groups)) == "OK"
    }

    add_late_rolls(late_pair)
    send_all("ayse", [one_more_group, "PLAN", "APPROVE"])
    expect send("ayse", terms_line("1040-10+10", 2)) == "NEEDS GROUPS 3\nERR approved"
  })
}

// Before rounding, R1 finishes at 1041.08 by 419.96, and R2 at 1038.94.
test "terms are refused if they would leave an approved roll out of tolerance" {
  with_server(() => {
    sheet = approve_at_limit()
    (r1, r2) = ("MISFIT R1 FINISHES 1041.1 BY 420", "MISFIT R2 FINISHES 1038.9 BY 420")
    (length, width, misfits) = each(
      ("1040-10+1", "420-5+5", "{r1}"),
      ("1040-1+10", "420-5+5", "{r2}"),
      ("1040-10+10", "420-0+5", "{r1}\n{r2}\nMISFIT R3 FINISHES 1039.9 BY 420"),
      (
        "1100-1.1+1.1",
        "420-5+5",
        "MISFIT R1 FINISHES 1101.1 BY 420\nMISFIT R2 FINISHES 1098.9 BY 420",
      ),
    )
    expect send("ayse", terms_line(length, 3, width)) == "{misfits}\nERR approved"
    expect send("ayse", "USE A") == "OK LOT A {jeans} ROLLS 3 APPROVED 1"
    expect send("ayse", terms_line("1040-1.1+1.1", 2, "420-0.1+0")) == "OK"
    expect send("ayse", "SHEET") == resized(sheet, "1040-1.1+1.1", width: "420-0.1+0")
  })
}

test "terms are refused if a `no_group` line's enlargement would put its roll out of tolerance" {
  with_server(() => {
    sheet = approve_with_exception()
    expect send("ayse", terms_line("1040-0+20", 1))
      == "MISFIT R3 FINISHES 1039.9 BY 420\nERR approved"
    expect send("ayse", "SHEET") == sheet
    expect send("ayse", terms_line("1040-0.1+20", 1)) == "OK"
  })
}

test "an exception with no enlargement never stands in the way of new terms" {
  with_server(() => {
    _ = approve_at_limit()
    send_all("ayse", [terms_line("1040-2+2", 2), "LATE R4 R5 R6"])
    send_all("ayse", ["MEASURE R4 440 495", "REPEAT R4 2 450 495", "REPEAT R4 3 460 495"])
    send_all("ayse", ["MEASURE R5 400 495", "REPEAT R5 2 402 495", "ASIDE R6", "PLAN", "APPROVE"])
    expect send("ayse", terms_line("1040-10+10", 2)) == "OK"

    sheet = send("ayse", "SHEET")
    expect sheet.ends_with(" GROUPS 2 EXCEPTIONS 3")
    expect details_of(sheet).join("\n") == """
      CUT TO LENGTH 1040-10+10 WIDTH 420-5+5
      DELIVERY 2 WAS FOR LENGTH 1040-2+2 WIDTH 420-5+5
      {first_delivery}
      EXCEPTION R4 erratic DELIVERY 2
      EXCEPTION R5 no_pattern DELIVERY 2
      EXCEPTION R6 set_aside DELIVERY 2
      """
    expect send("ayse", terms_line("1040-1+1", 2))
      == "MISFIT R1 FINISHES 1041.1 BY 420\nMISFIT R2 FINISHES 1038.9 BY 420\nERR approved"
  })
}

test "refused terms get their reasons and advice to WITHDRAW, and only refused ROLLS offers LATE" {
  with_server(() => {
    _ = approve_at_limit()
    (request, reasons) = each(
      (
        terms_line("1040-1+1", 1),
        """
          NEEDS GROUPS 2
          MISFIT R1 FINISHES 1041.1 BY 420
          MISFIT R2 FINISHES 1038.9 BY 420
          """,
      ),
      (terms_line("1040-10+10", 1), "NEEDS GROUPS 2"),
      (terms_line("1100-1+2", 2, "430-5+5"), "MISFIT R2 FINISHES 1098.9 BY 430"),
    )
    expect send("ayse", request) == "{reasons}\nERR approved"
    refusal = refusal_of("ayse", request)
    expect refusal.contains(" WITHDRAW") and not refusal.upper_ascii().contains("LATE")
    expect send("ayse", "STATUS").ends_with("{jeans} ROLLS 3 APPROVED 1")

    expect send("ayse", "ROLLS R4") == "ERR approved"
    expect refusal_of("ayse", "ROLLS R4")
      == "ERR approved the lot is approved, so see its SHEET, send LATE to add rolls, or WITHDRAW to change it"
  })
}

test "misfits are in the sheet's order, with a range for two readings, and no delivery" {
  with_server(() => {
    _ = approve_at_limit()
    send_all("ayse", ["LATE R4 R5", "MEASURE R4 400 495", "REPEAT R4 2 401 495"])
    send_all("ayse", ["MEASURE R5 488 494", "PLAN", "APPROVE", "LATE R6", "MEASURE R6 488 494"])
    expect send("ayse", terms_line("1040-0+0", 2)) == """
      MISFIT R1 FINISHES 1041.1 BY 420
      MISFIT R2 FINISHES 1038.9 BY 420
      MISFIT R5 FINISHES 1047.5 BY 419.1
      MISFIT R3 FINISHES 1039.9 BY 420
      MISFIT R4 FINISHES 1038.3..1040.9 BY 420
      ERR approved
      """
  })
}

test "refused terms save nothing, so they get their reasons even if the disk is full" {
  with_server(() => {
    _ = approve_at_limit()
    set_disk_fault(:full)
    expect send("ayse", one_more_group) == "ERR not_saved"
    expect send("ayse", terms_line("1040-10+10", 1)) == "NEEDS GROUPS 2\nERR approved"
  })
}
