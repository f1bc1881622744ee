// Measuring squares, and the doubts that have them read again. Those of late rolls are in
// late_rolls.tests.
import tasks
import server/scenarios
import ../main { with_server }
import ./client { restart, send, send_all, sign_in, sign_in_to }
import ./setups { make_lot, share_lot, usual_three }

with scenarios

const both_unchecked = "REPEAT R1 2 unchecked\nREPEAT R2 2 unchecked"

// ## Readings and repeats

test "when two technicians measure one roll at once, only one reading is taken" {
  with_server(() => {
    share_lot("a b")
    replies = simulate(only: [], () => {
      tasks.map(["ayse", "emre"], name => send(name, "MEASURE a 485 490"))
    })

    expect replies.sorted() == ["ERR not_asked", "OK a measured 485x490"]
  })
}

test "a doubtful square is asked for again, and a line that's sent twice doesn't confirm it" {
  with_server(() => {
    share_lot("a")
    expect send("ayse", "MEASURE a 384 490") == "REPEAT a 2 unusual\nOK a doubted 384x490"
    expect send("ayse", "MEASURE a 384 490") == "ERR not_asked"
    expect send("ayse", "REPEAT a 2 484 490")
      == "REPEAT a 3 disagrees\nOK a disputed 384x490 484x490"
    expect send("ayse", "REPEAT a 2 484 490") == "ERR not_asked"
    expect send("emre", "REPEAT a 3 485 490") == "OK a confirmed 484x490 485x490"
  })
}

test "a square that's an outlier once another roll has gone is asked for again" {
  with_server(() => {
    share_lot("a b c d e")
    for square in ["a 485 490", "b 485 490", "c 470 490", "d 495 490", "e 495 490"] {
      expect send("ayse", "MEASURE {square}").starts_with("OK")
    }

    // This moves the median from 485 to 495, which is 5 points from c.
    expect send("ayse", each("ASIDE a", "DROP a")) == "REPEAT c 2 outlier\nOK"
    expect send("emre", "PLAN") == "REPEAT c 2 outlier\nERR unmeasured"
    send_all("emre", ["REPEAT c 2 470 490", "PLAN", "APPROVE"])
  })
}

test "a doubt stays though the median moves to its reading" {
  with_server(() => {
    sign_in("ayse")
    make_lot("A", ["470 490", "470 490"], untested: 2)
    expect send("ayse", "MEASURE R3 490 490") == "REPEAT R3 2 outlier\nOK R3 doubted 490x490"
    first_two = "REPEAT R1 2 outlier\nREPEAT R2 2 outlier"
    expect send("ayse", "MEASURE R4 490 490") == "{first_two}\nOK R4 measured 490x490"
    expect send("ayse", "PLAN") == "{first_two}\nREPEAT R3 2 outlier\nERR unmeasured"
  })
}

test "whatever fails, a reading is saved with the doubts that it raises, and a confirmed one is kept" {
  with_server(() => {
    share_lot("a b c")
    send_all("ayse", ["MEASURE a 458 490", "MEASURE b 485 490"])
    before = send("ayse", "STATUS")
    reply = simulate(() => send("ayse", "MEASURE c 484 490"))

    sign_in_to("PO-1", "cutter")
    after = send("cutter", "STATUS")
    changed = before.replace("a measured", "a doubted").replace("c untested", "c measured 484x490")
    match reply {
      "REPEAT a 2 outlier\nOK c measured 484x490" => expect after == changed
      "ERR not_saved" => expect after == before
      else => expect after == changed or after == before
    }
  })
}

// ## A lot with no median

test "a lot of two rolls has both read again, which shows up a typing slip" {
  with_server(() => {
    sign_in("ayse")
    make_lot("S", [], untested: 2)
    expect send("ayse", "MEASURE R1 458 495") == "OK R1 measured 458x495"
    expect send("ayse", "MEASURE R2 484 495") == "{both_unchecked}\nOK R2 doubted 484x495"
    expect send("ayse", "REPEAT R1 2 485 495")
      == "REPEAT R1 3 disagrees\nOK R1 disputed 458x495 485x495"
    expect send("ayse", "REPEAT R1 3 485 495") == "OK R1 confirmed 485x495 485x495"
    expect send("ayse", "REPEAT R2 2 484 495") == "OK R2 confirmed 484x495 484x495"
    expect send("ayse", "PLAN") == """
      GROUP 1 LENGTH +3.2% WIDTH +1.0% ROLLS 2
      ROLL R1 FINISHES 1041.1 BY 420
      ROLL R2 FINISHES 1038.9 BY 420
      OK PROPOSED LOT S RECIPE taş GROUPS 1 EXCEPTIONS 0
      """
  })
}

test "taking out the third roll has the other two read again" {
  with_server(() => {
    sign_in("ayse")
    make_lot("A", usual_three)
    expect send("ayse", each("ASIDE R3", "DROP R3")) == "{both_unchecked}\nOK"
    expect send("ayse", "PLAN") == "{both_unchecked}\nERR unmeasured"
  })
}

test "when the third roll turns out erratic, the other two are read again" {
  with_server(() => {
    sign_in("ayse")
    make_lot("A", ["485 495", "484 495", "448 495"])
    expect send("ayse", "REPEAT R3 2 460 495")
      == "REPEAT R3 3 disagrees\nOK R3 disputed 448x495 460x495"
    expect send("ayse", "REPEAT R3 3 470 495")
      == "{both_unchecked}\nOK R3 erratic 448x495 460x495 470x495"
  })
}

test "a lot with no median asks for repeats once nothing else is awaited, and just of single ones" {
  with_server(() => {
    sign_in("ayse")
    make_lot("A", ["400 495", "484 495"], untested: 1)
    expect send("ayse", "DROP R3") == "OK"
    expect send("ayse", "REPEAT R1 2 400 495")
      == "REPEAT R2 2 unchecked\nOK R1 confirmed 400x495 400x495"
  })
}

// ## A square that's read sideways

test "a square that's typed sideways is asked for again, and joins its group once that's mended" {
  with_server(() => {
    sign_in("ayse")
    make_lot("A", usual_three, untested: 1)
    expect send("ayse", "MEASURE R4 495 485") == "REPEAT R4 2 sideways\nOK R4 doubted 495x485"
    expect send("ayse", "REPEAT R4 2 485 495")
      == "REPEAT R4 3 disagrees\nOK R4 disputed 495x485 485x495"
    expect send("ayse", "REPEAT R4 3 485 495") == "OK R4 confirmed 485x495 485x495"
    expect send("ayse", "PLAN").starts_with("GROUP 1 LENGTH +3.1% WIDTH +1.0% ROLLS 4\n")
  })
}

test "a sideways doubt survives a power failure, and a square that's really so gets its own group" {
  with_server(() => {
    sign_in("ayse")
    make_lot("A", usual_three + ["495 485"])
    restart()
    sign_in("again")
    send_all("again", ["USE A", "RECIPE taş"])
    expect send("again", "PLAN") == "REPEAT R4 2 sideways\nERR unmeasured"
    expect send("again", "REPEAT R4 2 495 485") == "OK R4 confirmed 495x485 495x485"
    expect send("again", "PLAN").contains("LENGTH +1.0% WIDTH +3.1% ROLLS 1\nROLL R4 ")
  })
}

test "a square is sideways if it and the median are over 1% longer in opposite directions" {
  with_server(() => {
    (others, square, first_line) = each(
      (usual_three, "492 487", "OK R4 measured 492x487"),
      (usual_three, "492.1 487", "REPEAT R4 2 sideways"),
      (usual_three, "495 478", "REPEAT R4 2 outlier"),
      (usual_three, "495 420", "REPEAT R4 2 unusual"),
      (List.filled(3, "490 495"[..]), "495 485", "OK R4 measured 495x485"),
      (List.filled(3, "489.9 495"[..]), "495 485", "REPEAT R4 2 sideways"),
      (List.filled(3, "495 485"[..]), "485 495", "REPEAT R4 2 sideways"),
    )
    sign_in("ayse")
    make_lot("A", others, untested: 1)
    expect send("ayse", "MEASURE R4 {square}").lines()[0] == first_line
  })
}

test "a first square that's sideways is noticed once there's a median" {
  with_server(() => {
    sign_in("ayse")
    make_lot("A", ["495 485", "484 495"], untested: 1)
    expect send("ayse", "MEASURE R3 486 495") == "REPEAT R1 2 sideways\nOK R3 measured 486x495"
  })
}

test "a square that's sideways once another roll has gone is asked for again" {
  with_server(() => {
    sign_in("ayse")
    make_lot("A", ["490 495", "485 495", "484 495", "495 485"])

    // This moves the median from 490x495 to 485x495.
    expect send("ayse", each("ASIDE R1", "DROP R1")) == "REPEAT R4 2 sideways\nOK"
  })
}
