// catalog --listen HOST:PORT --catalog FILE [--keep-snapshots N]
//
// Serves a faceted search of the products in FILE. README.md describes the protocol.
must only panic explicitly

import cli
import net
import tasks
import server/listener
import ./loading
import ./snapshots { KeepCount, Shelf, Snapshots }
import ./talk
import ./turns

data Options is cli.Cli {
  listen: net.Address,            // where clients connect
  catalog: cli.File,              // the JSON file that lists the products
  keep_snapshots: KeepCount = 8,  // how many of the newest snapshots sessions may go on using
}

// The exit code is 2 for a bad option or catalog, and 1 for any other failure.
pub fn main() {
  // SIGHUP ends the process until it's first asked for, and loading takes a while.
  _ = Reload.wait(-1)  // This returns at once.

  options = cli.read<Options>("catalog")
  address = options.listen
  file = options.catalog.path()
  with Snapshots = Shelf(loading.load_first(file), options.keep_snapshots),
      turns.Line = turns.new_line() {
    has_listened = listener.serve(
      address.host,
      address.port,
      talk.options,
      port => Console.line("listening on {address.line_with_port(port)}"),
      connection => talk.handle_connection(edit connection),
      talk.send_goodbye,
      background: () => loading.follow(file),
    )
    if not has_listened { tasks.quit(1) }
  }
}
