// Handles one connection: it reads each line, runs it, and sends the reply.
import net
import tasks
import server/listener
import ./lifecycle { State }
import ./protocol
import ./refusal { Goodbye, Refusal }
import ./session { Session }
import ./short_memory
import ./snapshots { Snapshots }

const max_line_size = 1024  // This leaves room for a command with the longest label.

pub const options: listener.Options = listener.Options {
  idle_timeout: 30m,
  request_read_timeout: 30s,
  shutdown_timeout: 4s,
  files_per_connection: 0,
  memory_per_connection: short_memory.memory_per_connection,
}

// One connection's state. It's shared only with the task that `watching_expiry` starts.
shared type Client { state: State = :not_open }

port Expiry {
  expire()
}

Client is Expiry {
  fn expire(edit self) { @state = :expired }
}

pub fn handle_connection(edit connection: listener.Connection) {
  // No reply is still held back when the work on a later request begins.
  claim before respond {
    after listener.Connection.send returned _ { listener.Connection.flush returned _ }
  }

  // No reply is built until memory has been reserved for it. `mark_idle` ends a reservation.
  claim before Session.answer {
    after listener.Connection.mark_idle returned _ { listener.Connection.reserve_memory returned _ }
  }

  // This only returns, and so hangs up, after a line that's neither a command nor blank.
  claim if succeeds {
    any respond(line: line) failed reason {
      reason is Refusal(:unknown_command) and not protocol.is_blank(line)
    }
  }

  var client = Client {}
  loop {
    connection.mark_idle()  // A shutdown doesn't wait for a connection that is between requests.

    // Even a silent client lets go of its snapshot as soon as that expires.
    received =
      connection.read_line_or(max_line_size, snapshots.expiry, () => client.state.is_outdated())

    if received is not none { short_memory.wait_to_begin_request() }
    if client.state.is_outdated() { client.state = :expired }
    line = received else continue

    reply = respond(edit connection, edit client, line) catch Refusal(refusal) {
      send_now(edit connection, edit client, protocol.error_line(refusal.name))

      // The client may be speaking another protocol, so its later lines mustn't run as commands.
      if refusal is :unknown_command { return }
      continue
    }

    send_now(edit connection, edit client, reply.value)
  }
}

// Returns the reply, with its newline.
fn respond(edit connection: listener.Connection, edit client: Client, line: [u8]) -> Frozen<Text> {
  // A blank line changes nothing, whether or not a session is open or has expired.
  claim if protocol.is_blank(line) {
    fails Refusal.blank_line and identical(client.state, old client.state)
  }

  reply = client.state.carry_out(protocol.parse(line))
  needed = client.state.session().memory_to_answer(reply)
  watching_expiry(edit client, () => short_memory.reserve(edit connection, needed))
  short_memory.build_reply(client.state.session(), reply)
}

// By itself, `send` holds a reply back if more requests have arrived, however long those take.
fn send_now(edit connection: listener.Connection, edit client: Client, line: Str) {
  watching_expiry(edit client, () => {
    short_memory.send_in_pieces(edit connection, line)
    connection.flush()
  })
}

// Runs a wait that the client can drag out. If its snapshot expires meanwhile, the session lets go
// of that at once, and the wait goes on.
fn watching_expiry(edit client: Client, wait: fn() fails listener.EndReason) {
  :open(opened) = client.state else return wait()
  serial = opened.hold.serial
  with Expiry = edit client {
    tasks.cancel_when(wait, () => {
      if snapshots.expiry.wait_until(() => Snapshots.has_expired(serial)) { Expiry.expire() }
      _ = tasks.sleep(forever)  // Ending first would cancel the wait.
    })
  }
}

pub fn send_goodbye(socket: net.Conn, reason: listener.EndReason) {
  // Lack of memory never ends a connection in silence.
  claim if reason is :full | :stopped(:memory) { Net.write called }

  goodbye: Goodbye = match reason {
    :full | :stopped(:memory) => :server_full
    :too_long => :line_too_long
    :draining | :idle | :stopped(_) | :closed | :aborted => return
  }

  _ = Net.write(socket, protocol.error_line(goodbye.name))
}
