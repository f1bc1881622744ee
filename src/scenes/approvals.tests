// Approving a lot for the first time, and withdrawing an approval.
import tasks
import server/scenarios { close, kill, set_disk_fault, start }
import ../main { with_server }
import ./client { details_of, restart, send, send_all, sign_in, sign_in_to }
import ./setups {
  approve_at_limit, expect_approved_as_shown, first_delivery, lot_line, make_lot, read_twice,
  share_lot, share_plan, usual_three,
}

with scenarios

// ## What's approved is the plan that was shown

test "approval yields the plan that was shown, and so does SHEET after a power failure" {
  with_server(() => {
    share_plan()
    expect send("emre", "SHEET") == "ERR not_approved"
    plan = send("emre", "PLAN")
    sheet = send("emre", "APPROVE")
    expect details_of(sheet) == details_of(plan) and details_of(sheet).size == 4
    expect sheet.contains("OK APPROVED 1 BY emre AT 20")

    restart()
    sign_in("cutter")
    expect send("cutter", "USE PO-1") == "OK {lot_line} ROLLS 2 APPROVED 1"
    expect send("cutter", "SHEET") == sheet
  })
}

test "a plan can't be approved once someone has changed the lot" {
  with_server(() => {
    share_plan()
    send_all("emre", ["RETEST a"])
    read_twice("emre", [("a", "484 495")])
    expect send("ayse", "APPROVE") == "ERR plan_outdated"
    expect send("ayse", "APPROVE") == "ERR no_plan"
    send_all("ayse", ["PLAN", "APPROVE"])
  })
}

test "a plan can't be approved once its rolls are in another order, since the sheet would be too" {
  with_server(() => {
    share_lot("a b")
    read_twice("ayse", [("a", "485 495"), ("b", "484 495")])
    send_all("ayse", ["PLAN"])
    send_all("emre", ["DROP a", "ROLLS a"])
    read_twice("emre", [("a", "485 495")])
    expect send("ayse", "APPROVE") == "ERR plan_outdated"
    expect_approved_as_shown("PO-1", send("ayse", "PLAN"))
  })
}

test "an approval that can't be saved uses up its plan, and works after another PLAN" {
  with_server(() => {
    share_plan()
    set_disk_fault(:full)
    expect send("ayse", "APPROVE") == "ERR not_saved"
    set_disk_fault(:ok)
    expect send("ayse", "APPROVE") == "ERR no_plan"
    expect_approved_as_shown("PO-1", send("ayse", "PLAN"))
  })
}

test "when two technicians approve at once, the lot gets one approval" {
  with_server(() => {
    share_plan()
    replies = simulate(only: [], () => tasks.map(["ayse", "emre"], name => send(name, "APPROVE")))
    expect replies.count(reply => reply.contains("OK APPROVED 1 ")) == 1
    expect replies.has("ERR approved")
  })
}

test "when one technician approves as another retests a roll, only one of them succeeds" {
  with_server(() => {
    share_plan()
    (approval, retest) = simulate(only: [], () => {
      tasks.all(() => send("ayse", "APPROVE"), () => send("emre", "RETEST a"))
    })

    expect (approval.contains("OK APPROVED 1 ") and retest == "ERR approved")
      or (approval == "ERR plan_outdated" and retest == "OK")
  })
}

test "whatever fails, an approval is saved whole or not at all, and a confirmed one is kept" {
  with_server(() => {
    share_plan()
    plan = send("ayse", "PLAN")
    reply = simulate(() => send("ayse", "APPROVE"))

    sign_in_to("PO-1", "cutter")
    sheet = send("cutter", "SHEET")
    if reply.contains("OK APPROVED") { expect sheet == reply }
    if reply == "ERR not_saved" { expect sheet == "ERR not_approved" }
    expect sheet == "ERR not_approved"
      or (details_of(sheet) == details_of(plan) and sheet.contains("OK APPROVED 1 BY ayse"))
  })
}

// ## Withdrawal

test "an approved lot's rolls can't change until its approval is withdrawn" {
  with_server(() => {
    share_plan()
    send_all("ayse", ["APPROVE"])
    edits = ["ROLLS c", "DROP a", "ASIDE a", "RETEST a", "MEASURE a 480 490"]
    for request in edits[..] + ["DELETE PO-1", "PLAN"] {
      expect send("ayse", request) == "ERR approved"
    }

    expect send("emre", "WITHDRAW") == "OK WITHDRAWN 1"
    expect send("ayse", each("SHEET", "WITHDRAW")) == "ERR not_approved"
    send_all("ayse", ["ASIDE a", "PLAN"])
    expect send("ayse", "APPROVE").contains("EXCEPTION a set_aside\nOK APPROVED 2 BY ayse")
  })
}

test "a plan from before an approval is refused after its withdrawal, but only for that lot" {
  with_server(() => {
    for name in ["ayse", "emre"] { sign_in(name, name) }
    for lot in ["B", "A"] { make_lot(lot, usual_three) }
    send_all("ayse", ["PLAN"])
    send_all("emre", ["USE A", "PLAN", "APPROVE", "WITHDRAW"])
    expect send("ayse", "APPROVE") == "ERR plan_outdated"
    expect send("ayse", "SHEET") == "ERR not_approved"

    send_all("ayse", ["PLAN"])
    send_all("emre", ["USE B", "PLAN", "APPROVE", "WITHDRAW"])
    expect send("ayse", "APPROVE").contains("OK APPROVED 3 BY ayse")
  })
}

test "a plan from before a change of recipe withdrew an approval is refused, even for the same tests" {
  with_server(() => {
    share_plan()
    send_all("emre", ["APPROVE", "CHANGE RECIPE enzyme", "CHANGE RECIPE stone"])
    read_twice("emre", [("a", "485 495"), ("b", "470 490")])
    expect send("ayse", "APPROVE") == "ERR plan_outdated"
  })
}

test "however an earlier plan's APPROVE races with a withdrawal, the lot ends up unapproved" {
  with_server(() => {
    share_plan()
    send_all("emre", ["APPROVE"])
    (approval, withdrawal) = simulate(only: [], () => {
      tasks.all(() => send("ayse", "APPROVE"), () => send("emre", "WITHDRAW"))
    })

    expect approval == "ERR approved" or approval == "ERR plan_outdated"
    expect withdrawal == "OK WITHDRAWN 1" and send("ayse", "SHEET") == "ERR not_approved"
  })
}

test "an approval's number isn't given out again, though its lot is deleted and the desk killed" {
  with_server(() => {
    _ = approve_at_limit()
    send_all("ayse", ["WITHDRAW", "DELETE A"])
    kill()
    close("ayse")
    start([])

    sign_in("ayse")
    make_lot("A", ["485 495", "484 495", "473 495"])
    send_all("ayse", ["PLAN"])
    expect send("ayse", "APPROVE").starts_with("{first_delivery}\nOK APPROVED 2 ")
  })
}
