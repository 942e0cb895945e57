// What connections share: the newest snapshot, which older ones have expired, and which are still
// in use. An older snapshot is freed when the last session lets go of it.
import tasks
import ./catalog { Catalog }

pub const expiry = tasks.Notify.new()  // A snapshot may have expired.
const released = tasks.Notify.new()    // A session has let go of one that had.

// `serial` counts the snapshots that came before this one since the server started.
pub data Snapshot { serial: Size, catalog: Frozen<Catalog> }

pub type KeepCount = Int where it >= 1

pub type Shelf {
  snapshot: Snapshot,
  keep: KeepCount,
  oldest_usable: Size = 0,  // Every snapshot with a lower serial has expired.
  held: List<Size> = [],    // the serial of each Hold, in no order
}
  // The newest snapshot never expires.
  claim not @has_expired(@snapshot.serial)

pub shared port Snapshots = Shelf {
  newest,
  has_expired,
  publish,
  hold,
  release,
  expire_oldest,
  is_any_expired_held,
}

// A session has one of these for as long as it keeps its snapshot in memory.
pub unique type Hold { pub readonly serial: Size } cleanup Snapshots.release(serial)

pub fn Hold.new(serial: Size) -> Hold {
  Snapshots.hold(serial)
  Hold { serial }
}

pub fn Shelf.new(take catalog: Frozen<Catalog>, keep: KeepCount) -> Shelf {
  Shelf { snapshot: Snapshot { serial: 0, catalog }, keep }
}

fn Shelf.newest(self) -> Snapshot { @snapshot }

fn Shelf.has_expired(self, serial: Size) -> Bool { serial < @oldest_usable }

fn Shelf.publish(edit self, take catalog: Frozen<Catalog>) {
  // Publishing expires just the snapshots that are no longer among the newest, and revives none.
  claim @snapshot.serial == old @snapshot.serial + 1 and @keep == old @keep
  claim every other: Size {
    @has_expired(other) == ((old self).has_expired(other) or other <= @snapshot.serial - @keep)
  }

  serial = Size.of(@snapshot.serial + 1) else panic("no server lives to reload 2^56 times")
  @snapshot = Snapshot { serial, catalog }

  // Without this limit, clients could hold a copy of the catalog in memory for every reload.
  @oldest_usable = max(@oldest_usable, serial - @keep + 1)
  expiry.wake_all()
}

// Expires the oldest snapshot that's in use, unless that's the newest. Returns whether it did.
fn Shelf.expire_oldest(edit self) -> Bool {
  claim result == any serial in @held {
    not (old self).has_expired(serial) and serial < @snapshot.serial
  }

  claim identical(self, Shelf { ..old self, oldest_usable: @oldest_usable })

  // The sessions of just one snapshot pay for it, and no session is revived.
  claim if result {
    @oldest_usable > old @oldest_usable
      and @held.has(@oldest_usable - 1)
      and every serial in @held {
        (old self).has_expired(serial) or serial >= @oldest_usable - 1
      }
  } else {
    @oldest_usable == old @oldest_usable
  }

  older = @held.filter(serial => @oldest_usable <= serial < @snapshot.serial)
  oldest = older.min() else return false
  @oldest_usable = oldest + 1
  expiry.wake_all()
  true
}

fn Shelf.hold(edit self, serial: Size) { @held.push(serial) }

fn Shelf.release(edit self, serial: Size) {
  if @held.find(serial) is some(at) { _ = @held.swap_remove(at) }
  if @has_expired(serial) { released.wake_all() }
}

fn Shelf.is_any_expired_held(self) -> Bool { @held.any(serial => @has_expired(serial)) }

// Returns once no session has an expired snapshot in memory, or this task is canceled.
pub fn wait_for_expired_to_go() {
  _ = released.wait_until(() => not Snapshots.is_any_expired_held())
}
