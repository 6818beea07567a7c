// Handles one connection: it reads each line, and sends the reply.
import error
import net
import server/listener
import ./protocol
import ./refusal { Refusal }
import ./session { Session, Setup }

const max_line_size = 256

// A station stays connected between parts, and through a break.
pub const options: listener.Options = listener.Options {
  idle_timeout: 1h,
  request_read_timeout: 30s,
  shutdown_timeout: 4s,
}

pub fn handle_connection(edit connection: listener.Connection, setup: Setup) {
  // No command is carried out while the reply to an earlier one is still held in the server.
  claim before Session.run(_, _, _) {
    after listener.Connection.send(_, _) returned _ { listener.Connection.flush returned _ }
  }

  var station = Session()
  loop {
    connection.mark_idle()
    line = connection.read_line(max_line_size)

    // Hang up after a bad line, or a TRIGGER sent behind a garbled SELECT would go to the last
    // part.
    command = protocol.parse(line) else return connection.send("ERR syntax\n")
    reply = station.run(command, setup) catch e {
      match e {
        Refusal(refusal) => "ERR {refusal.name}"
        error.Error(failure) => {
          Log.line("can't reach the records: {failure}")
          return connection.send("ERR storage\n")
        }
      }
    }

    connection.send("{reply}\n")
    connection.flush()  // `send` holds a reply back if more commands have arrived.
  }
}

pub fn send_goodbye(socket: net.Conn, reason: listener.EndReason) {
  match reason {
    :full => _ = Net.write(socket, "ERR busy\n")
    :too_long => _ = Net.write(socket, "ERR syntax\n")
    :draining | :idle | :stopped(_) | :closed | :aborted => {}
  }
}
