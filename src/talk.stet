// Handles one connection: it reads each line, runs it, and sends the reply.
import net
import tasks
import server/listener
import ./names { NamedChoice }
import ./protocol { Query, Request }
import ./refusal { Refusal }
import ./session { Session }
import ./short_memory
import ./snapshots { Hold, Snapshots }

const max_line_size = 1024  // This leaves room for a command with the longest label.

pub const options: listener.Options = listener.Options {
  idle_timeout: 30m,
  request_read_timeout: 30s,
  shutdown_timeout: 4s,
  files_per_connection: 0,
  memory_per_connection: short_memory.memory_per_connection,
}

type State = not_open | open(hold: Hold, session: Session) | expired

// One connection's state. It's shared only with the task that `watching_expiry` starts.
shared type Client { state: State = :not_open }

port Expiry {
  expire()
}

Client is Expiry {
  fn expire(edit self) { @state = :expired }
}

pub fn handle_connection(edit connection: listener.Connection) {
  // No reply is still held back when the work on a later request begins.
  claim before respond {
    after listener.Connection.send returned _ { listener.Connection.flush returned _ }
  }

  // No reply is built until memory has been reserved for it. `mark_idle` ends a reservation.
  claim before Session.answer {
    after listener.Connection.mark_idle returned _ { listener.Connection.reserve_memory returned _ }
  }

  // This only returns, and so hangs up, after a line that's neither a command nor blank.
  claim if succeeds {
    any respond(line: line) failed reason {
      reason is Refusal(:unknown_command) and not protocol.is_blank(line)
    }
  }

  var client = Client {}
  loop {
    connection.mark_idle()  // A shutdown doesn't wait for a connection that is between requests.

    // Even a silent client lets go of its snapshot as soon as that expires.
    received =
      connection.read_line_or(max_line_size, snapshots.expiry, () => is_outdated(client.state))

    if received is not none { short_memory.wait_to_begin_request() }
    if is_outdated(client.state) { client.state = :expired }
    line = received else continue

    reply = respond(edit connection, edit client, line) catch Refusal(refusal) {
      send_now(edit connection, edit client, protocol.error_line(refusal.name))

      // The client may be speaking another protocol, so its later lines mustn't run as commands.
      if refusal is :unknown_command { return }
      continue
    }

    send_now(edit connection, edit client, reply.value)
  }
}

// Returns the reply, with its newline.
fn respond(edit connection: listener.Connection, edit client: Client, line: [u8]) -> Frozen<Text> {
  // A blank line changes nothing, whether or not a session is open or has expired.
  claim if protocol.is_blank(line) {
    fails Refusal.blank_line and identical(client.state, old client.state)
  }

  query = client.state.carry_out(protocol.parse(line))
  needed = client.state.session().memory_to_answer(query)
  watching_expiry(edit client, () => short_memory.reserve(edit connection, needed))
  short_memory.build_reply(client.state.session(), query)
}

// By itself, `send` holds a reply back if more requests have arrived, however long those take.
fn send_now(edit connection: listener.Connection, edit client: Client, line: Str) {
  watching_expiry(edit client, () => {
    short_memory.send_in_pieces(edit connection, line)
    connection.flush()
  })
}

fn is_outdated(state: State) -> Bool {
  state is :open(hold, _) and Snapshots.has_expired(hold.serial)
}

// Runs a wait that the client can drag out. If its snapshot expires meanwhile, the session lets go
// of that at once, and the wait goes on.
fn watching_expiry(edit client: Client, wait: fn() fails listener.EndReason) {
  :open(hold, _) = client.state else return wait()
  serial = hold.serial
  with Expiry = edit client {
    tasks.cancel_when(wait, () => {
      if snapshots.expiry.wait_until(() => Snapshots.has_expired(serial)) { Expiry.expire() }
      _ = tasks.sleep(forever)  // Ending first would cancel the wait.
    })
  }
}

// Returns the query whose answer is the reply.
fn State.carry_out(edit self, request: Request) -> Query fails Refusal {
  claim never panics

  // OPEN keeps nothing of the session before it, even on the same snapshot.
  claim if request is :open { succeeds and self is :open(_, session) and session.is_new() }

  // It takes the newest catalog together with the serial by which that one will expire.
  claim if request is :open {
    last Snapshots.newest returned newest
      and self is :open(hold, session)
      and hold.serial == newest.serial
      and identical(session.catalog, newest.catalog)
  }

  // REFRESH does too, unless the session is already there, and its reply has what was dropped. It's
  // only refused if the session would remember too much, and then it changes nothing.
  claim if request is :refresh and old self is :open(held, before) {
    last Snapshots.newest returned newest
      and if fails {
        fails Refusal.session_too_large
          and identical(self, old self)
          and held.serial != newest.serial
          and before.is_too_large_for(newest.catalog)
      } else {
        result is :refreshed(dropped)
          and self is :open(hold, after)
          and hold.serial == newest.serial
          and if held.serial == newest.serial {
            identical(self, old self) and dropped.is_empty()
          } else {
            identical(after.catalog, newest.catalog) and after.continues(before, dropped)
          }
      }
  }

  claim if request is :query(query) { succeeds and result == query }
  claim if request is :open | :change(_) and succeeds { result is :status }

  // No other request moves a session to another snapshot, or revives one that has expired.
  claim if request is :change(change)
      and old self is :open(hold, before)
      and before.allows(change) {
    succeeds
      and self is :open(kept, after)
      and identical(kept, hold)
      and identical(after.catalog, before.catalog)
      and after.follows(before, change)
  } else {
    request is :open
      or (request is :refresh and old self is :open(_, _))
      or identical(self, old self)
  }

  match request {
    :open => {
      snapshot = Snapshots.newest()
      self = :open(Hold(snapshot.serial), Session(snapshot.catalog))
      :status
    }
    :refresh => :refreshed(@refresh())
    :change(change) => {
      @session().apply(change)
      :status
    }
    :query(query) => query
  }
}

// Moves to the newest snapshot, and returns the filters that were dropped.
fn State.refresh(edit self) -> List<NamedChoice> fails Refusal {
  match edit self {
    :open(hold, session) => {
      // An earlier file that's published again has the same name, but expires later.
      snapshot = Snapshots.newest()
      if snapshot.serial == hold.serial { return [] }

      dropped = session.move_to(snapshot.catalog)
      hold = Hold(snapshot.serial)
      dropped
    }
    :not_open => fail Refusal.not_open
    :expired => fail Refusal.expired
  }
}

fn State.session(edit self) -> edit Session fails Refusal {
  match edit self {
    :open(_, session) => session
    :not_open => fail Refusal.not_open
    :expired => fail Refusal.expired
  }
}

pub fn send_goodbye(socket: net.Conn, reason: listener.EndReason) {
  // Lack of memory never ends a connection in silence.
  claim if reason is :full | :stopped(:memory) { Net.write called }

  match reason {
    :full | :stopped(:memory) => _ = Net.write(socket, protocol.error_line("server_full"))
    :too_long => _ = Net.write(socket, protocol.error_line("line_too_long"))
    :draining | :idle | :stopped(_) | :closed | :aborted => {}
  }
}
