// catalog --listen HOST:PORT --catalog FILE
//
// Serves a faceted search of the products in FILE. README.md describes the protocol.
import cli
import io
import net
import settings
import tasks
import server/listener
import ./catalog { Catalog }
import ./talk

data Options is cli.Cli {
  listen: net.Address,  // where clients connect
  catalog: cli.File,    // the JSON file that lists the products
}

fn load(file: Path) -> Frozen<Catalog> {
  source = io.read(file)
  Frozen.of(catalog.parse(source) catch e { fail settings.invalid("--catalog", "{e}") })
}

// The exit code is 2 for a bad option or catalog, and 1 for any other failure.
fn main() {
  options = cli.read<Options>("catalog")
  address = options.listen
  snapshot = load(options.catalog.path())
  has_listened = listener.serve(
    address.host,
    address.port,
    talk.options,
    port => Console.line("listening on {address.line_with_port(port)}"),
    connection => talk.handle_connection(edit connection, snapshot),
    talk.send_goodbye,
  )
  if not has_listened { tasks.quit(1) }
}
