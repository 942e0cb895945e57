// Every error code. The client gets the case's name, as in {"error":"not_open"}.

// Why a request was refused. Its session stays as it was, though `unknown_command` then closes the
// connection.
pub type Refusal =
  | blank_line         // The line is empty, or has only spaces and tabs.
  | unknown_command    // The line isn't blank, and doesn't begin with a command.
  | bad_arguments      // An argument is missing, extra, malformed, out of range or not a facet.
  | not_open           // The client hasn't sent OPEN.
  | expired            // The session's snapshot is too old, so the client has to send OPEN again.
  | no_such_choice     // The snapshot lacks that choice, or one of the filters to go back to.
  | not_selected       // The filter to remove isn't selected.
  | too_many_filters   // The selection is as large as it may be.
  | no_earlier_step    // There's nothing to go back to.
  | not_saved          // No selection is saved under that name.
  | too_many_saved     // The session has as many saved selections as it may.
  | session_too_large  // The newest snapshot lacks too many of the choices to go back to.

// Why the server is closing a connection, in the last line that it sends there.
pub type Goodbye =
  | line_too_long  // The line is over the limit, so it wasn't read.
  | server_full    // There's no memory for the connection, its session or its reply.
