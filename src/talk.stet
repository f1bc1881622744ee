// Handles one connection. A change gets its reply only once it's on disk.
import error
import net
import server/listener
import server/rules
import ./lots { Lot }
import ./protocol
import ./rejection { Rejection }
import ./state { database }

const max_line_size = 4_096

pub const options: listener.Options = listener.Options {
  idle_timeout: 2h,  // A technician may be away for a whole wash.
  request_read_timeout: 5m,
  shutdown_timeout: 4s,
  files_per_connection: 0,
}

pub fn handle_connection(edit connection: listener.Connection) {
  loop {
    connection.mark_idle()  // A shutdown doesn't wait for a connection that is between requests.
    line = connection.read_line(max_line_size)
    reply = respond(line) catch e {
      match e {
        // The client may be speaking another protocol, so its later lines mustn't run as commands.
        Rejection(:unknown_command) => return connection.send("{refusal(:unknown_command)}\n")
        Rejection(reason) => refusal(reason)
        error.Error(failure) => report_failure(failure)
      }
    }

    connection.send("{reply}\n")
  }
}

fn respond(line: [u8]) -> Text {
  match protocol.parse(line) {
    :new_lot(name, recipe, square, terms) => {
      lot = Lot(recipe, square, terms)
      database.change(rules.no_caller(), (state, _) => state.add_lot(name, lot))
      "OK"
    }
  }
}

fn refusal(reason: Rejection) -> Text { "ERR {reason.name} {reason.advice}" }

fn report_failure(failure: error.Error) -> Text {
  Log.line("can't save a change: {failure}")
  if failure.had_no_effect() {
    "ERR not_saved nothing was changed, so try again later"
  } else {
    "ERR maybe_saved the change may have been saved, so check before you send it again"
  }
}

pub fn send_goodbye(socket: net.Conn, reason: listener.EndReason) {
  match reason {
    :full => _ = Net.write(socket, "ERR busy try again later\n")
    :too_long => _ = Net.write(socket, "ERR too_long a line may have {max_line_size} bytes\n")
    :draining | :idle | :stopped(_) | :closed | :aborted => {}
  }
}
