// These tests pretend to run out of memory. test/reload_expires_early.py really does.
import sim
import ./samples { loaded, shop }
import ./snapshots { expiry, Hold, Shelf }

with turns.Line = turns.new_line()

fn new_shelf() -> Shelf { Shelf(loaded(shop), 8) }

fn stopped(reason: tasks.StopReason) -> tasks.StopReport {
  tasks.StopReport {
    reason,
    had_side_effect: false,
    out_of_shared_memory: false,
    code: none,
    in_change: false,
    progress: 0,
  }
}

// The snapshots that are in memory, each listed once for every session that has it.
type Memory { serials: List<Size>, attempts: Int = 0 }

shared port FakeMemory = Memory { free, try_load, attempt_count }

fn Memory.free(edit self, serial: Size) {
  _ = @serials.remove(@serials.find(serial) else panic("each session frees its own"))
}

fn Memory.try_load(edit self, room: Int) -> Bool {
  @attempts += 1
  Set.of(@serials).size <= room
}

fn Memory.attempt_count(self) -> Int { @attempts }

// Keeps its snapshot for a while after that expires, as a session does if it's searching.
fn run_session(serial: Size, search_time: Duration) {
  hold = Hold(serial)
  if expiry.wait_until(1m, () => Snapshots.has_expired(serial)) { _ = tasks.sleep(search_time) }
  FakeMemory.free(hold.serial)
}

test "a reload expires just the snapshots in its way, however slowly their sessions let go" {
  // Snapshot 5 is the newest, and nobody is using 1 or 4.
  serials: List<Size> = [3, 0, 5, 2, 0]
  (room, expired) = each((4, 0), (3, 1), (2, 2), (1, 3), (0, 3))
  with Snapshots = new_shelf(), FakeMemory = Memory { serials } {
    for _ in 0..5 { Snapshots.publish(loaded(shop)) }

    (_, has_loaded) = simulate(
      only: [],
      () => tasks.all(
        () => tasks.map_index(serials.size, at => run_session(serials[at], 1s * at)),
        () => {
          _ = tasks.sleep(10s)
          making_room(() => {
            if not FakeMemory.try_load(room) { fail stopped(:memory) }
            true
          }) catch _ {
            false
          }
        },
      ),
    )

    expect has_loaded == (room > 0)
    expect FakeMemory.attempt_count() == expired + 1
    in_use: List<Size> = [0, 2, 3, 5]
    expect in_use.filter(serial => Snapshots.has_expired(serial)) == in_use[..expired]
  }
}

test "a reload that's stopped for any other reason expires nothing" with Snapshots = new_shelf() {
  hold = Hold(0)
  Snapshots.publish(loaded(shop))
  reason = each(tasks.StopReason.all.filter(other => other is not :memory))
  expect making_room<Bool>(() => fail stopped(reason)) fails settings.Invalid { .. }
  expect not Snapshots.has_expired(hold.serial)
}

// Otherwise a shopper could lose its session while its REFRESH was kept waiting.
test "a request that waits for a reload is carried out before any snapshot expires"
    with Snapshots = new_shelf() {
  hold = Hold(0)
  Snapshots.publish(loaded(shop))
  does_fit = each(false, true)
  (_, had_expired) = simulate(
    only: [],
    () => tasks.all(
      () => tasks.limit_waits(1m, () => {
        making_room(() => {
          _ = tasks.sleep(10s)
          if not does_fit { fail stopped(:memory) }
        }) catch _ {
          return
        }

        for _ in 0..8 { Snapshots.publish(loaded(shop)) }
      }),
      () => {
        _ = tasks.sleep(5s)
        turns.wait_in_line()
        Snapshots.has_expired(0)
      },
    ),
  )

  expect not had_expired and Snapshots.has_expired(hold.serial)
}

test "a wait for memory isn't refused because of a reload, but may be once that has ended" {
  has_room_after = each(false, true)
  (has_reserved, _) = simulate(
    only: [],
    () => tasks.all(
      () => {
        despite_reloads(() => {
          _ = tasks.sleep(30s)
          if Reloads.is_under_way() or not has_room_after { fail listener.EndReason.full }
        }) catch :full {
          return false
        }

        true
      },
      () => {
        _reloading = Reloading()
        _ = tasks.sleep(5m)
      },
    ),
  )

  expect has_reserved == has_room_after
}

test "work that runs out of memory beside other work is tried again alone, and only once" {
  does_fit_alone = each(false, true)
  sim.allow_panics(2)
  other_work_ends = Clock.monotonic() + 5m
  (has_fit, _) = tasks.all(
    () => {
      _ = tasks.sleep(1m)
      with_room(() => {
        if Clock.monotonic() < other_work_ends or not does_fit_alone { out_of_memory() }
        true
      }) catch StopReport { reason: :memory, .. } {
        false
      }
    },
    () => turns.beside_others(() => { _ = tasks.sleep(5m) }),
  )

  expect has_fit == does_fit_alone
}
