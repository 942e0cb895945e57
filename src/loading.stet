// Reads the catalog's file when the server starts, and again whenever it changes.
import cores
import io
import settings
import tasks { CancelReason }
import ./catalog { Catalog }
import ./short_memory
import ./snapshots { Snapshots }

const check_interval = 2s

// Nothing limits the first load, so whether the catalog fits is only known afterward.
pub fn load_first(file: Path) -> Frozen<Catalog> {
  first = parse(io.read(file))
  short_memory.check_room_to_serve(first.memory_needs)
  first
}

// Publishes a new snapshot whenever the file's contents change. If it can't be loaded, that's
// logged, and the last good snapshot stays.
pub fn follow(file: Path) {
  settings.on_reload(
    [file],
    check_interval,
    _ => short_memory.run_reload(() => load_if_changed(file)) catch CancelReason(_) {
      fail settings.invalid("--catalog", "loading was interrupted")
    },
    loaded => {
      if loaded is some(catalog) { Snapshots.publish(catalog) }
    },
  )
}

// A large catalog takes seconds to index, so that's done on another thread.
fn load_if_changed(file: Path) -> Frozen<Catalog>? {
  current = Snapshots.newest().catalog.version
  source = io.read(file)
  outcome = cores.compute(() => {
    if catalog.version_of(source) == current { none } else { parse(source) }
  })

  // There's no outcome if this task was canceled. Short of a shutdown, that's done by the sibling
  // task in `run_reload` that watches for crowding. No caller tells the reasons apart.
  outcome else fail CancelReason.by_sibling
}

fn parse(source: [u8]) -> Frozen<Catalog> {
  Frozen.of(catalog.parse(source) catch e { fail settings.invalid("--catalog", "{e}") })
}
