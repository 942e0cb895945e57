// The newest snapshot, which is all that connections share, and the reloading that replaces it. An
// older snapshot is freed when the last session lets go of it.
import cores
import io
import settings
import tasks
import ./catalog { Catalog }

const check_interval = 2s

pub const published = tasks.Notify.new()

// `serial` counts the snapshots that came before this one since the server started.
pub data Snapshot { serial: Size, catalog: Frozen<Catalog> }

pub type KeepCount = Int where it >= 1

pub type Shelf { snapshot: Snapshot, keep: KeepCount }

pub shared port Snapshots = Shelf { newest, has_expired, publish }

pub fn Shelf.new(take catalog: Frozen<Catalog>, keep: KeepCount) -> Shelf {
  Shelf { snapshot: Snapshot { serial: 0, catalog }, keep }
}

fn Shelf.newest(self) -> Snapshot { @snapshot }

// Without this limit, clients could hold a copy of the catalog in memory for every reload.
fn Shelf.has_expired(self, serial: Size) -> Bool { serial <= @snapshot.serial - @keep }

fn Shelf.publish(edit self, take catalog: Frozen<Catalog>) {
  serial = Size.of(@snapshot.serial + 1) else panic("no server lives to reload 2^56 times")
  @snapshot = Snapshot { serial, catalog }
  published.wake_all()
}

pub fn load(file: Path) -> Frozen<Catalog> { parse(io.read(file)) }

// Publishes a new snapshot whenever the file's contents change. If it can't be loaded, that's
// logged, and the last good snapshot stays.
pub fn follow(file: Path) {
  settings.on_reload(
    [file],
    check_interval,
    _ => load_if_changed(file),
    loaded => {
      if loaded is some(catalog) { Snapshots.publish(catalog) }
    },
  )
}

// A large catalog takes seconds to index, so that's done on another thread. It's isolated so that
// one which doesn't fit in memory doesn't end the server.
fn load_if_changed(file: Path) -> Frozen<Catalog>? {
  current = Snapshots.newest().catalog.version
  tasks.isolated(() => {
    source = io.read(file)
    outcome = cores.compute(() => {
      if catalog.version_of(source) == current { none } else { parse(source) }
    })

    outcome else fail settings.invalid("--catalog", "loading was interrupted")
  }) catch tasks.StopReport(report) {
    fail settings.invalid("--catalog", "loading stopped: {report}")
  }
}

fn parse(source: [u8]) -> Frozen<Catalog> {
  Frozen.of(catalog.parse(source) catch e { fail settings.invalid("--catalog", "{e}") })
}
