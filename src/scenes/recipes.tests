// Saying which wash a square had, and changing a lot's wash.
import tasks
import server/scenarios
import ../main { with_server }
import ./client { refusal_of, send, send_all, sign_in, sign_in_to }
import ./setups {
  approve_at_limit, approve_first_delivery, lot_line, make_lot, new_lot, share_lot, share_plan,
  usual_three,
}

with scenarios

// ## Choosing the recipe

test "a technician has to name the lot's recipe before measuring" {
  with_server(() => {
    for name in ["ayse", "emre"] { sign_in(name, name) }
    send_all("ayse", [new_lot, "ROLLS a b d", "MEASURE a 485 492,5"])

    send_all("emre", ["USE PO-1"])
    expect send("emre", "RECIPE enzyme") == "ERR wrong_recipe"
    expect send("emre", "MEASURE b 480 490") == "ERR no_recipe_chosen"
    expect send("emre", "RECIPE stone") == "OK"
    expect send("emre", "MEASURE b 48 49") == "ERR impossible"
    expect send("emre", "MEASURE c 480 490") == "ERR no_such_roll"
    expect send("emre", "MEASURE b 480 490") == "OK b measured 480x490"
    expect send("emre", "STATUS")
      == "ROLL a measured 485x492.5\nROLL b measured 480x490\nROLL d untested\nOK {lot_line} ROLLS 3"
  })
}

test "a technician who missed a change of recipe can't enter the old wash's squares" {
  with_server(() => {
    share_lot("a")
    send_all("ayse", ["CHANGE RECIPE enzyme"])
    expect send("emre", "MEASURE a 485 495") == "ERR wrong_recipe"
    send_all("ayse", ["MEASURE a 480 490"])
  })
}

test "after a refused choice of recipe, squares aren't entered under the one before it" {
  with_server(() => {
    share_lot("a")
    expect send("ayse", each("RECIPE enzyme", "RECIPE a b", "CHANGE RECIPE ?")).starts_with("ERR")
    expect send("ayse", "MEASURE a 485 495") == "ERR no_recipe_chosen"
  })
}

test "a mistyped recipe gets a warning that CHANGE RECIPE discards the tests" {
  with_server(() => {
    sheet = approve_at_limit()
    refusal = refusal_of("ayse", "RECIPE Taş")
    expect refusal.starts_with("ERR wrong_recipe ")
    expect refusal.contains("CHANGE RECIPE") and refusal.contains("discards")
    expect send("ayse", "SHEET") == sheet
  })
}

// ## Changing the recipe

test "changing the recipe withdraws the approval, and changing it back doesn't restore it" {
  with_server(() => {
    share_plan()
    send_all("ayse", ["APPROVE"])
    expect send("ayse", "CHANGE RECIPE enzyme") == "OK WITHDRAWN 1"
    expect send("emre", "SHEET") == "ERR not_approved"

    expect send("ayse", "CHANGE RECIPE stone") == "OK"
    expect send("emre", "APPROVE") == "ERR plan_outdated"
    expect send("emre", "SHEET") == "ERR not_approved"
    expect send("emre", "PLAN") == "MEASURE a\nMEASURE b\nERR unmeasured"
  })
}

test "a change of recipe discards the tests of approved and late rolls alike" {
  with_server(() => {
    _ = approve_first_delivery()
    send_all("ayse", ["LATE R4", "MEASURE R4 488 494"])
    expect send("ayse", "CHANGE RECIPE enzim") == "OK WITHDRAWN 1"
    status = send("ayse", "STATUS")
    expect status.count(" untested\n") == 4 and status.ends_with(" ROLLS 4")
    expect send("ayse", "SHEET") == "ERR not_approved"
  })
}

test "a change of recipe brings back a roll that was set aside, and names are case-sensitive" {
  with_server(() => {
    sign_in("ayse")
    make_lot("A", usual_three)
    send_all("ayse", ["ROLLS r1", "ASIDE r1", "PLAN"])
    expect send("ayse", "APPROVE").contains("\nEXCEPTION r1 set_aside\nOK APPROVED 1 ")
    expect send("ayse", "CHANGE RECIPE enzim") == "OK WITHDRAWN 1"
    expect send("ayse", "PLAN") == "MEASURE R1\nMEASURE R2\nMEASURE R3\nMEASURE r1\nERR unmeasured"
  })
}

test "a change to the recipe that the lot already has says so, and keeps its approval" {
  with_server(() => {
    share_plan()
    sheet = send("ayse", "APPROVE")
    expect send("ayse", "CHANGE RECIPE stone") == "OK UNCHANGED"
    expect send("ayse", "SHEET") == sheet
  })
}

test "a change to the same recipe keeps the tests and the plan, and chooses that recipe" {
  with_server(() => {
    share_plan()
    expect send("ayse", "CHANGE RECIPE stone") == "OK UNCHANGED"
    send_all("ayse", ["APPROVE", "WITHDRAW", "RETEST a", "USE PO-1", "CHANGE RECIPE stone"])
    send_all("ayse", ["MEASURE a 485 495"])
  })
}

test "however an approval races with a change of recipe, the lot ends up unapproved" {
  with_server(() => {
    share_plan()
    (approval, change) = simulate(only: [], () => {
      tasks.all(() => send("ayse", "APPROVE"), () => send("emre", "CHANGE RECIPE enzyme"))
    })

    expect (approval.contains("OK APPROVED 1 ") and change == "OK WITHDRAWN 1")
      or (approval == "ERR plan_outdated" and change == "OK")
    expect send("ayse", "SHEET") == "ERR not_approved"
  })
}

// This runs many times, with a crash, a power loss or a disk fault at each write in turn.
test "whatever fails, the recipe and the approval change together, and a confirmed change is kept" {
  with_server(() => {
    share_plan()
    send_all("ayse", ["APPROVE"])
    before = send("ayse", "STATUS")
    reply = simulate(() => send("ayse", "CHANGE RECIPE enzyme"))

    sign_in_to("PO-1", "cutter")
    after = send("cutter", "STATUS")
    changed = "ROLL a untested\nROLL b untested\nOK {lot_line.replace("stone", "enzyme")} ROLLS 2"
    match reply {
      "OK WITHDRAWN 1" => expect after == changed
      "ERR not_saved" => expect after == before
      else => expect after == changed or after == before
    }
  })
}
