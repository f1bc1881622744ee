// How a scene talks to the server. Each connection has a name, and stays open between requests.
import server/scenarios { power_loss, start, write_bytes }

pub fn token_of(technician: Str) -> Text { "{technician}-0123456789abcdef" }

pub fn sign_in(connection: Str, technician: Str = "ayse") {
  expect send(connection, "LOGIN {token_of(technician)}")
    == "OK denim desk, please LOGIN\nOK hello {technician}"
}

// Signs in, and chooses a lot that has to be there.
pub fn sign_in_to(lot: Str, connection: Str, technician: Str = "ayse") {
  sign_in(connection, technician)
  send_all(connection, ["USE {lot}"])
}

// Sends a request on the named connection, which stays open. Returns the reply without a refusal's
// advice, or nothing if there wasn't one.
pub fn send(connection: Str, request: [u8]) -> Text {
  whole_reply(connection, request).lines().map(line => without_advice(line)).join("\n")
}

fn whole_reply(connection: Str, request: [u8]) -> Text {
  write_bytes(connection, concat([request, "\n"]), 10s).bytes().utf8_lossy()
}

fn without_advice(line: Str) -> Text {
  if line.starts_with("ERR ") { line.words().list().first_items(2).join(" ") } else { line }
}

// Sends requests that all have to be accepted.
pub fn send_all(connection: Str, requests: [Str]) {
  for request in requests {
    expect send(connection, request).lines().last() is some(last) and last.starts_with("OK")
  }
}

// Sends a request that has to be refused, and returns the reply's last line with its advice.
pub fn refusal_of(connection: Str, request: Str) -> Text {
  reply = whole_reply(connection, request)
  reply.lines().last() else panic("there was no reply")
}

// A reply's lines, without the one that begins with OK.
pub fn details_of(reply: Str) -> List<Text> {
  reply.lines().filter(line => not line.starts_with("OK")).map(line => Text(line))
}

// Cuts the power, which ends every connection, and starts the server again.
pub fn restart() {
  power_loss()
  start([])
}
