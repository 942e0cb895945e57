// What connections share: the newest snapshot, the reloading that replaces it, and which older ones
// have expired. An older snapshot is freed when the last session lets go of it.
import cores
import io
import runtime
import settings
import tasks { CancelReason, StopReport }
import server/listener
import ./catalog { Catalog }
import ./turns

const check_interval = 2s

pub const expiry = tasks.Notify.new()  // A snapshot may have expired.
const released = tasks.Notify.new()    // A session has let go of one that had.
const reloaded = tasks.Notify.new()    // A reload has ended, whether or not it succeeded.

// `serial` counts the snapshots that came before this one since the server started.
pub data Snapshot { serial: Size, catalog: Frozen<Catalog> }

pub type KeepCount = Int where it >= 1

pub type Shelf {
  snapshot: Snapshot,
  keep: KeepCount,
  oldest_usable: Size = 0,  // Every snapshot with a lower serial has expired.
  held: List<Size> = [],    // the serial of each Hold, in no order
  reloading: Bool = false,
}
  // The newest snapshot never expires.
  claim not @has_expired(@snapshot.serial)

pub shared port Snapshots = Shelf {
  newest,
  has_expired,
  publish,
  hold,
  release,
  expire_oldest,
  is_any_expired_held,
  set_reloading,
  is_reloading,
}

// A session has one of these for as long as it keeps its snapshot in memory.
pub unique type Hold { pub readonly serial: Size } cleanup Snapshots.release(serial)

pub fn Hold.new(serial: Size) -> Hold {
  Snapshots.hold(serial)
  Hold { serial }
}

unique type Reloading {} cleanup Snapshots.set_reloading(false)

fn Reloading.new() -> Reloading {
  Snapshots.set_reloading(true)
  Reloading {}
}

pub fn Shelf.new(take catalog: Frozen<Catalog>, keep: KeepCount) -> Shelf {
  Shelf { snapshot: Snapshot { serial: 0, catalog }, keep }
}

fn Shelf.newest(self) -> Snapshot { @snapshot }

fn Shelf.has_expired(self, serial: Size) -> Bool { serial < @oldest_usable }

fn Shelf.publish(edit self, take catalog: Frozen<Catalog>) {
  // Publishing expires just the snapshots that are no longer among the newest, and revives none.
  claim @snapshot.serial == old @snapshot.serial + 1 and @keep == old @keep
  claim every other: Size {
    @has_expired(other) == ((old self).has_expired(other) or other <= @snapshot.serial - @keep)
  }

  serial = Size.of(@snapshot.serial + 1) else panic("no server lives to reload 2^56 times")
  @snapshot = Snapshot { serial, catalog }

  // Without this limit, clients could hold a copy of the catalog in memory for every reload.
  @oldest_usable = max(@oldest_usable, serial - @keep + 1)
  expiry.wake_all()
}

// Expires the oldest snapshot that's in use, unless that's the newest. Returns whether it did.
fn Shelf.expire_oldest(edit self) -> Bool {
  claim result == any serial in @held {
    not (old self).has_expired(serial) and serial < @snapshot.serial
  }

  claim identical(self, Shelf { ..old self, oldest_usable: @oldest_usable })

  // The sessions of just one snapshot pay for it, and no session is revived.
  claim if result {
    @oldest_usable > old @oldest_usable
      and @held.has(@oldest_usable - 1)
      and every serial in @held {
        (old self).has_expired(serial) or serial >= @oldest_usable - 1
      }
  } else {
    @oldest_usable == old @oldest_usable
  }

  older = @held.filter(serial => @oldest_usable <= serial < @snapshot.serial)
  oldest = older.min() else return false
  @oldest_usable = oldest + 1
  expiry.wake_all()
  true
}

fn Shelf.hold(edit self, serial: Size) { @held.push(serial) }

fn Shelf.release(edit self, serial: Size) {
  if @held.find(serial) is some(at) { _ = @held.swap_remove(at) }
  if @has_expired(serial) { released.wake_all() }
}

fn Shelf.is_any_expired_held(self) -> Bool { @held.any(serial => @has_expired(serial)) }

fn Shelf.set_reloading(edit self, reloading: Bool) {
  @reloading = reloading
  if not reloading { reloaded.wake_all() }
}

fn Shelf.is_reloading(self) -> Bool { @reloading }

// Runs a wait for memory. If that gives up while a reload has the memory, it's run again afterward.
pub fn despite_reloads(wait: fn() fails listener.EndReason) {
  loop {
    return wait() catch :full {
      if Snapshots.is_reloading() and reloaded.wait_until(() => not Snapshots.is_reloading()) {
        continue
      }

      fail listener.EndReason.full
    }
  }
}

// Loads the first catalog. Nothing limits that, so whether it fits is only known afterward.
pub fn load(file: Path) -> Frozen<Catalog> {
  first = parse(io.read(file))
  limit = runtime.read(:memory_limit) else return first

  // The runtime's reading may be 10 ms old, and mustn't include what only loading needed.
  _ = tasks.sleep(20ms)
  needed = (runtime.read(:memory) else 0).saturating_add(first.memory_needs.for_serving())

  // Past three quarters of the limit, the runtime stops work that needs much memory.
  least_limit = needed.saturating_add(needed / 3)
  if least_limit > limit {
    megabytes = least_limit.ceil_div(1 << 20)
    fail settings.invalid(
      "--catalog",
      "doesn't fit in memory: serving it takes a STET_MEMORY of at least {megabytes}M",
    )
  }

  first
}

// Publishes a new snapshot whenever the file's contents change. If it can't be loaded, that's
// logged, and the last good snapshot stays.
pub fn follow(file: Path) {
  settings.on_reload(
    [file],
    check_interval,
    _ => reload(file) catch CancelReason(_) {
      fail settings.invalid("--catalog", "loading was interrupted")
    },
    loaded => {
      if loaded is some(catalog) { Snapshots.publish(catalog) }
    },
  )
}

// Requests only have to wait for a reload that's crowded out beside them. Each attempt is isolated,
// so that one which doesn't fit in memory doesn't end the server.
fn reload(file: Path) -> Frozen<Catalog>? {
  _reloading = Reloading()
  turns.beside_others(() => tasks.isolated(() => {
    tasks.cancel_when(() => load_if_changed(file), wait_until_crowded)
  })) catch StopReport(_) | CancelReason(_) | io.Error { reason: :canceled, .. } {
    making_room(() => tasks.isolated(() => load_if_changed(file)))
  }
}

// Returns once half of the memory is in use, or this isolated call has hardly run for a second.
// Even below half, the runtime may hold back a large job until no search is running.
fn wait_until_crowded() {
  half = (runtime.read(:memory_limit) else Int.max_value()) / 2
  loop {
    before = micros_run()
    for _ in 0..100 {
      if (runtime.read(:memory) else 0) > half or tasks.sleep(10ms) is not :woke { return }
    }

    if micros_run() - before < 50_000 { return }
  }
}

fn micros_run() -> i128 { runtime.read(:cpu_micros) else 0 }

// Tries a load alone until it fits in memory, at the cost of one older snapshot for each time it
// doesn't. The requests that waited for an attempt are carried out before any snapshot expires.
fn making_room<T: Owned>(
  attempt: fn() -> T fails settings.Invalid | io.Error | StopReport | CancelReason,
) -> T {
  loop {
    // A session that's searching keeps its snapshot until that ends. Trying any sooner could expire
    // more than the catalog needs.
    _ = released.wait_until(() => not Snapshots.is_any_expired_held())

    loaded = turns.alone(attempt) catch StopReport(report) {
      turns.wait_in_line()
      if report.reason is not :memory or not Snapshots.expire_oldest() {
        fail settings.invalid("--catalog", "loading stopped: {report}")
      }

      Log.line("reload: ran out of memory, so the oldest snapshot in use expired early")
      continue
    }

    turns.wait_in_line()
    return loaded
  }
}

// A large catalog takes seconds to index, so that's done on another thread.
fn load_if_changed(file: Path) -> Frozen<Catalog>? {
  current = Snapshots.newest().catalog.version
  source = io.read(file)
  outcome = cores.compute(() => {
    if catalog.version_of(source) == current { none } else { parse(source) }
  })

  outcome else fail CancelReason.by_sibling
}

fn parse(source: [u8]) -> Frozen<Catalog> {
  Frozen.of(catalog.parse(source) catch e { fail settings.invalid("--catalog", "{e}") })
}
