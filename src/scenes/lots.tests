// Making, choosing, listing and deleting lots.
import tasks
import server/scenarios { set_disk_fault }
import ../main { with_server }
import ./client { refusal_of, restart, send, send_all, sign_in }
import ./setups {
  jeans, lot_line, make_lot, new_lot, read_twice, share_lot, share_plan, usual_three,
}

with scenarios

// Ayşe makes L, and then Emre deletes it and makes another.
fn replace_lot(terms: Str) {
  for name in ["ayse", "emre"] { sign_in(name, name) }
  send_all("ayse", ["NEW L {jeans}"])
  send_all("emre", ["DELETE L", "NEW L {terms}", "ROLLS R1 R2 R3"])
}

// ## Making and listing lots

test "a new lot survives a power failure, and its name can't be used again" {
  with_server(() => {
    sign_in("before")
    expect send("before", new_lot).starts_with("OK LOT PO-1")
    restart()
    sign_in("after")
    expect send("after", new_lot) == "ERR lot_exists"
  })
}

test "a change that can't be saved is refused, and works once there's room" {
  with_server(() => {
    sign_in("ayse")
    set_disk_fault(:full)
    expect send("ayse", new_lot) == "ERR not_saved"
    set_disk_fault(:ok)
    expect send("ayse", new_lot).starts_with("OK LOT PO-1")
  })
}

test "another technician sees the rolls that were added, set aside and dropped" {
  with_server(() => {
    sign_in("ayse")
    send_all("ayse", [new_lot, "ROLLS a b c ş", "ASIDE a", "ASIDE b", "RETEST b", "DROP c"])
    expect send("ayse", "ROLLS d a") == "ERR roll_exists"

    sign_in("emre", "emre")
    expect send("emre", "STATUS") == "ERR no_lot_chosen"
    expect send("emre", "USE PO-1") == "OK {lot_line} ROLLS 3"
    expect send("emre", "STATUS")
      == "ROLL a set_aside\nROLL b untested\nROLL ş untested\nOK {lot_line} ROLLS 3"
  })
}

test "lots are listed a hundred at a time" {
  with_server(() => {
    sign_in("ayse")
    expect send("ayse", "LOTS") == "OK END"
    for number in 100..=200 { send_all("ayse", [new_lot.replace("PO-1", "PO-{number}")]) }

    page = send("ayse", "LOTS")
    expect page.lines().size == 101 and page.ends_with("OK MORE")
    expect send("ayse", "LOTS PO-199") == "{lot_line.replace("PO-1", "PO-200")} ROLLS 0\nOK END"
  })
}

// ## A slip ends the choice of lot

test "after a refused USE or NEW, commands don't go to the lot before it" {
  with_server(() => {
    sign_in("ayse")
    send_all("ayse", [new_lot])
    expect send("ayse", each("USE PO-2", "NEW PO-2 oops", new_lot)).starts_with("ERR")
    expect send("ayse", "ROLLS a") == "ERR no_lot_chosen"
  })
}

test "a mistyped command ends the choice of lot, and a blank line doesn't" {
  with_server(() => {
    sign_in("ayse")
    make_lot("A", usual_three)
    send_all("ayse", ["PLAN"])
    sheet = send("ayse", "APPROVE")
    for blank in ["", " \t\r"] { expect send("ayse", blank) == "ERR unknown_command" }
    expect send("ayse", "SHEET") == sheet

    refusal = refusal_of("ayse", "UES B")
    expect refusal.starts_with("ERR unknown_command ") and refusal.contains("send USE again")
    expect send("ayse", "CHANGE RECIPE enzim") == "ERR no_lot_chosen"
    send_all("ayse", ["USE A"])
    expect send("ayse", "CHANGE RECIPE taş") == "OK UNCHANGED"
    expect send("ayse", "SHEET") == sheet
  })
}

test "a mistyped command ends the choice of recipe, and the plan that was shown" {
  with_server(() => {
    share_plan()
    expect send("ayse", each("APROVE", "LOGIN again", "\u{feff}USE B")) == "ERR unknown_command"
    expect send("ayse", "MEASURE a 485 495") == "ERR no_recipe_chosen"
    expect send("ayse", "APPROVE") == "ERR no_lot_chosen"
  })
}

// ## A lot that takes a deleted one's name

test "a deleted lot's plan can't be approved for a new lot with its name" {
  with_server(() => {
    share_plan()
    send_all("emre", ["DELETE PO-1"])
    expect send("ayse", "STATUS") == "ERR no_such_lot"
    send_all("emre", [new_lot, "ROLLS a b"])
    read_twice("emre", [("a", "485 495"), ("b", "470 490")])
    expect send("ayse", "APPROVE") == "ERR no_such_lot"
  })
}

test "a connection doesn't follow its lot's name to another lot, however alike" {
  with_server(() => {
    terms = jeans.replace("SQUARE 500", each("SQUARE 480", "SQUARE 500"))
    replace_lot(terms)
    for request in ["MEASURE R1 470 475", "STATUS", "CHANGE RECIPE enzim"] {
      expect send("ayse", request) == "ERR no_such_lot"
    }

    expect send("emre", "STATUS")
      == "ROLL R1 untested\nROLL R2 untested\nROLL R3 untested\nOK LOT L {terms} ROLLS 3"
    send_all("ayse", ["USE L", "RECIPE taş"])
    expect send("ayse", "MEASURE R1 470 475") == "OK R1 measured 470x475"
  })
}

test "until the next USE, DELETE misses a lot that replaced the chosen one, but LOTS lists it" {
  with_server(() => {
    replace_lot(jeans)
    expect send("ayse", "LOTS") == "LOT L {jeans} ROLLS 3\nOK END"
    for request in ["STATUS", "DELETE L"] { expect send("ayse", request) == "ERR no_such_lot" }
    send_all("ayse", ["USE L"])
    expect send("ayse", "LOTS") == "LOT L {jeans} ROLLS 3\nOK END"
    expect send("ayse", "DELETE L") == "OK"
  })
}

test "however a change races with the replacing of its lot, the new lot doesn't get it" {
  with_server(() => {
    share_lot("a")
    (reply, _) = simulate(only: [], () => {
      tasks.all(() => send("ayse", "ROLLS b"), () => send_all("emre", ["DELETE PO-1", new_lot]))
    })

    expect reply == "OK" or reply == "ERR no_such_lot"
    expect send("ayse", "ROLLS c") == "ERR no_such_lot"
    expect send("emre", "STATUS") == "OK {lot_line} ROLLS 0"
  })
}
