// These tests run the real main on a simulated network, disk and clock.
import server/scenarios { power_loss, set_disk_fault, start, write_bytes }

with scenarios

const new_lot = "NEW PO-1 RECIPE stone SQUARE 500 LENGTH 1000-10+10 WIDTH 400-4+4 GROUPS 2"

fn with_server(scenario: fn()) {
  scenarios.run(main, settings: ["--listen", "127.0.0.1:8090"], scenario)
}

// Sends a request on the named connection, which stays open. Returns the reply without a refusal's
// advice, or nothing if there wasn't one.
fn send(connection: Str, request: Str) -> Text {
  reply = write_bytes(connection, "{request}\n", 10s).bytes().utf8_lossy()
  reply.lines().map(line => without_advice(line)).join("\n")
}

fn without_advice(line: Str) -> Text {
  if line.starts_with("ERR ") { line.words().list().first_items(2).join(" ") } else { line }
}

test "a new lot survives a power failure, and its name can't be used again" {
  with_server(() => {
    expect send("before", new_lot) == "OK"
    power_loss()
    start([])
    expect send("after", new_lot) == "ERR lot_exists"
  })
}

test "a change that can't be saved is refused, and works once there's room" {
  with_server(() => {
    set_disk_fault(:full)
    expect send("ayse", new_lot) == "ERR not_saved"
    set_disk_fault(:ok)
    expect send("ayse", new_lot) == "OK"
  })
}

test "a line that's too long closes the connection" {
  with_server(() => {
    reply = write_bytes("ayse", "x".repeat(5_000), 1s)
    expect reply.bytes().starts_with("ERR too_long") and reply.is_closed()
  })
}
