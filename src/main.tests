// A scene is a test that runs the real main on a simulated network, disk and clock. Those here are
// about the connection itself, and scenes/ has a file for each other subject.
import server/scenarios { wait, write_bytes }
import ./scenes/client { send, sign_in, token_of }
import ./scenes/setups { approve_at_limit, new_lot }

with scenarios

pub fn with_server(scenario: fn()) {
  tokens = "TOKENS=ayse:{token_of("ayse")},emre:{token_of("emre")}"
  scenarios.run(main, settings: ["--listen", "127.0.0.1:8090", tokens], scenario)
}

// ## The connection

test "a line that's too long closes the connection" {
  with_server(() => {
    sign_in("ayse")
    reply = write_bytes("ayse", "x".repeat(5_000), 1s)
    expect reply.bytes().starts_with("ERR too_long") and reply.is_closed()
  })
}

test "a line may have 4,096 bytes, and no more" {
  with_server(() => {
    sheet = approve_at_limit()
    expect send("ayse", "SHEET".pad_end(4_096)) == sheet
    expect send("ayse", "SHEET".pad_end(4_097)) == "ERR too_long"
  })
}

test "a request with a bad size, or that isn't UTF-8, leaves the sheet as it was" {
  with_server(() => {
    sheet = approve_at_limit()
    for sizes in ["LENGTH 1040 WIDTH 420-5+5", "LENGTH 1040-10+10 WIDTH 420-420+5"] {
      expect send("ayse", "TERMS {sizes} GROUPS 2") == "ERR bad_target"
      expect send("ayse", "SHEET") == sheet
    }

    expect send("ayse", concat(["LATE ta", [0xFE]])) == "ERR not_utf8"
    expect send("ayse", "SHEET") == sheet
  })
}

test "without a good token, the connection is closed and no command runs" {
  with_server(() => {
    (opening, answer) = each(("LOGIN guess", "ERR wrong_token"), (new_lot, "ERR login_first"))
    reply = write_bytes("stranger", "{opening}\n{new_lot}\n", 1s)
    expect reply.bytes().contains(answer) and reply.is_closed()

    sign_in("ayse")
    expect send("ayse", new_lot).starts_with("OK LOT PO-1")
  })
}

test "a technician stays connected through a typo and a wash, until they quit" {
  with_server(() => {
    sign_in("emre", "emre")
    expect send("emre", "NWE") == "ERR unknown_command"
    wait(90m)
    reply = write_bytes("emre", "quit\r\n", 1s)
    expect reply.bytes() == "OK goodbye\n" and reply.is_closed()
  })
}

test "QUIT with more words leaves the connection open, and ends the choice of lot" {
  with_server(() => {
    _ = approve_at_limit()
    expect send("ayse", "QUIT now") == "ERR unknown_command"
    expect send("ayse", "SHEET") == "ERR no_lot_chosen"
  })
}

test "HELP shows how to write each command" {
  with_server(() => {
    sign_in("ayse")
    expect send("ayse", "MEASURE a") == "ERR usage"
    expect send("ayse", "help").contains("USAGE MEASURE roll length width\n")
    expect send("ayse", "help").contains("USAGE LATE roll...\n")
  })
}
