// Handles one connection: it signs the technician in, and then answers each line.
import error
import net
import server/auth_throttle
import server/config
import server/listener
import ./clashes { Clash }
import ./protocol
import ./rejection { Rejection }
import ./replies
import ./session { Session, Unmeasured }

const max_line_size = 4_096

pub const options: listener.Options = listener.Options {
  request_read_timeout: 5m,
  shutdown_timeout: 4s,
  files_per_connection: 0,
  memory_per_connection: 512 << 10,  // A session holds a copy of the lot whose plan it was shown.
}

pub fn handle_connection(edit connection: listener.Connection, tokens: config.Tokens) {
  technician = sign_in(edit connection, tokens) else return
  connection.idle_timeout = 2h  // A technician may be away for a whole wash.
  var dialogue = Session(technician)
  loop {
    connection.mark_idle()  // A shutdown doesn't wait for a connection that is between requests.
    line = connection.read_line(max_line_size)
    if protocol.is_quit(line) { return connection.send("OK goodbye\n") }
    reply = reply_to(edit dialogue, line)
    connection.send("{reply}\n")
  }
}

// A command is always refused by failing, and this is where each kind of failure gets its reply.
pub fn reply_to(edit dialogue: Session, line: [u8]) -> Text {
  dialogue.respond(line) catch e {
    match e {
      Rejection(reason) => reason.line()
      Clash(clash) => replies.refused_terms(clash)
      Unmeasured(refusal) => replies.unmeasured(refusal.lot)
      error.Error(failure) => report_failure(failure)
    }
  }
}

// Returns the technician's name. There's one try, since a client that doesn't begin with a good
// LOGIN may be guessing, or speaking another protocol.
fn sign_in(edit connection: listener.Connection, tokens: config.Tokens) -> Text? {
  connection.send("OK denim desk, please LOGIN\n")
  connection.mark_idle()
  token = protocol.parse_login(connection.read_line(max_line_size)) else {
    connection.send("{Rejection.login_first.line()}\n")
    return none
  }

  reason: Rejection = match auth_throttle.verify_token_text(connection.socket, token, tokens) {
    :valid(name) => {
      connection.send("OK hello {name}\n")
      return name
    }
    :invalid => :wrong_token
    :try_later => :busy
  }

  connection.send("{reason.line()}\n")
  none
}

fn report_failure(failure: error.Error) -> Text {
  Log.line("can't save a change: {failure}")
  reason: Rejection = if failure.had_no_effect() { :not_saved } else { :maybe_saved }
  reason.line()
}

pub fn send_goodbye(socket: net.Conn, reason: listener.EndReason) {
  match reason {
    :full => _ = Net.write(socket, "{Rejection.busy.line()}\n")
    :too_long => _ = Net.write(socket, "{Rejection.too_long.line()}\n")
    :draining | :idle | :stopped(_) | :closed | :aborted => {}
  }
}
