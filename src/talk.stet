// Handles one connection: it reads each line, runs it, and sends the reply.
import net
import server/listener
import ./catalog { Catalog }
import ./protocol
import ./refusal { Refusal }
import ./session { Session }

const max_line_size = 1024  // This leaves room for a command with the longest label.

pub const options: listener.Options = listener.Options {
  idle_timeout: 30m,
  request_read_timeout: 30s,
  shutdown_timeout: 4s,
  files_per_connection: 0,
  memory_per_connection: 512 << 10,  // enough for a full history and every saved selection
}

pub fn handle_connection(edit connection: listener.Connection, catalog: Frozen<Catalog>) {
  var session: Session? = none
  loop {
    connection.mark_idle()  // A shutdown doesn't wait for a connection that is between requests.
    line = connection.read_line(max_line_size)
    reply = respond(line, edit session, catalog) catch refusal {
      connection.send(protocol.error_line(refusal.name))

      // The client may be speaking another protocol, so its later lines mustn't run as commands.
      if refusal is :unknown_command { return }
      continue
    }

    connection.send("{reply}\n")
  }
}

fn respond(line: [u8], edit session: Session?, catalog: Frozen<Catalog>) -> Text {
  command: protocol.Command = match protocol.parse(line) {
    :command(command) => command
    :open => {
      session = Session(catalog)
      :status
    }
  }

  edit open = session else fail Refusal.not_open
  open.run(command)
}

pub fn send_goodbye(socket: net.Conn, reason: listener.EndReason) {
  match reason {
    :full => _ = Net.write(socket, protocol.error_line("server_full"))
    :too_long => _ = Net.write(socket, protocol.error_line("line_too_long"))
    :draining | :idle | :stopped(_) | :closed | :aborted => {}
  }
}
