// All that the server does when memory is short. Requests and reloads share one limit.
// - It only starts if the first catalog leaves room to serve it.
// - A reload runs beside the requests until it's crowded, and then starts again alone. Each time
//   that it runs out of memory alone, the oldest snapshot in use expires, and it's tried again.
// - A request waits while other work is alone, and then for the memory that its reply needs. If
//   building the reply runs out of memory all the same, that's tried again alone.
// - If a request can't get its memory even so, it fails with `:full`, which ends its connection
//   with `server_full`.
import cores
import io
import runtime
import settings
import tasks { CancelReason, StopReport }
import server/listener
import ./memory_needs { MemoryNeeds }
import ./protocol { Reply }
import ./refusal { Refusal }
import ./session { Session }
import ./snapshots { Snapshots }
import ./turns

// ## Starting

const reading_interval = 10ms  // The runtime's reading of the memory in use may be this old.

// Fails unless the memory that's in use leaves room to serve the catalog that has just been loaded.
pub fn check_room_to_serve(needs: MemoryNeeds) {
  limit = runtime.read(:memory_limit) else return

  // The reading mustn't include what only loading needed.
  _ = tasks.sleep(reading_interval * 2)
  needed = memory_in_use().saturating_add(needs.for_serving())

  // Past three quarters of the limit, the runtime stops work that needs much memory.
  least_limit = needed.saturating_add(needed / 3)
  if least_limit > limit {
    megabytes = least_limit.ceil_div(1 << 20)
    fail settings.invalid(
      "--catalog",
      "doesn't fit in memory: serving it takes a STET_MEMORY of at least {megabytes}M",
    )
  }
}

fn memory_in_use() -> Int { runtime.read(:memory) else 0 }

// ## Reloading

// A reload is being held back if it runs for under 50 ms in a round of readings, which is a second.
const readings_per_round = 100
const least_micros_per_round = 50_000

// Requests only have to wait for a reload that's crowded out beside them. Each attempt is isolated,
// so that one which doesn't fit in memory doesn't end the server.
pub fn run_reload<T: Copy + Owned>(
  load: concurrent fn() -> T fails settings.Invalid | io.Error | CancelReason,
) -> T {
  _reloading = Reloading()
  turns.beside_others(() => tasks.isolated(() => {
    tasks.cancel_when(load, wait_until_crowded)
  })) catch StopReport(_) | CancelReason(_) | io.Error { reason: :canceled, .. } {
    making_room(() => tasks.isolated(load))
  }
}

// Returns once half of the memory is in use, or this isolated call is being held back. Even below
// half, the runtime may hold back a large job until no search is running.
fn wait_until_crowded() {
  half_the_limit = (runtime.read(:memory_limit) else Int.max_value()) / 2
  loop {
    before = micros_run()
    for _ in 0..readings_per_round {
      if memory_in_use() > half_the_limit or tasks.sleep(reading_interval) is not :woke { return }
    }

    if micros_run() - before < least_micros_per_round { return }
  }
}

fn micros_run() -> i128 { runtime.read(:cpu_micros) else 0 }

// Tries a load alone until it fits in memory, at the cost of one older snapshot for each time it
// doesn't. The requests that waited for an attempt are carried out before any snapshot expires.
fn making_room<T: Owned>(
  attempt: fn() -> T fails settings.Invalid | io.Error | StopReport | CancelReason,
) -> T {
  loop {
    // A session that's searching keeps its snapshot until that ends. Trying any sooner could expire
    // more than the catalog needs.
    snapshots.wait_for_expired_to_go()

    loaded = turns.alone(attempt) catch StopReport(report) {
      turns.wait_in_line()
      if report.reason is not :memory or not Snapshots.expire_oldest() {
        fail settings.invalid("--catalog", "loading stopped: {report}")
      }

      Log.line("reload: ran out of memory, so the oldest snapshot in use expired early")
      continue
    }

    turns.wait_in_line()
    return loaded
  }
}

// ## Serving

// The listener admits connections until this much for each comes to half of the memory limit. It's
// an allowance and not a cap. A session at every limit just fits, until some of its choices go
// missing, and then it takes more. README.md has the measurements.
pub const memory_per_connection = 512 << 10

// When memory is short, the listener resets a client that pauses during any larger write.
const max_piece_size = 64 << 10

// Even a small request could run out of memory while a reload has all of it.
pub fn wait_to_begin_request() {
  turns.wait_in_line() catch _ { fail listener.EndReason.aborted }
}

// Waits until there's this much memory for a reply, and reserves it.
pub fn reserve(edit connection: listener.Connection, bytes: Int) {
  despite_reloads(() => connection.reserve_memory(bytes))
}

// Runs a wait for memory. If that gives up while a reload has the memory, it's run again afterward.
fn despite_reloads(wait: fn() fails listener.EndReason) {
  loop {
    return wait() catch :full {
      if Reloads.is_under_way() and reload_ended.wait_until(() => not Reloads.is_under_way()) {
        continue
      }

      fail listener.EndReason.full
    }
  }
}

// The reply is Frozen so that it doesn't count as the connection's own memory. When memory is
// short, the runtime stops any task that holds much.
pub fn build_reply(session: Session, reply: Reply) -> Frozen<Text> {
  // A search of a large catalog takes long enough to hold up the other connections.
  built = with_room(() => cores.compute(() => Frozen.of(session.answer(reply) + "\n"))) catch e {
    match e {
      Refusal(refusal) => fail refusal
      StopReport { reason: :memory, .. } => fail listener.EndReason.full
      StopReport(_) | CancelReason(_) => none
    }
  }

  built else fail listener.EndReason.aborted
}

// Runs the work in isolation, so that running out of memory stops only that, and then it's tried
// again alone. So others' work can delay it, but can't keep it from fitting.
fn with_room<R: Copy + Owned, E: Copy>(
  work: concurrent fn() -> R fails E | CancelReason | StopReport,
) -> R fails E | CancelReason | StopReport {
  turns.beside_others(() => tasks.isolated(work)) catch StopReport { reason: :memory, .. } {
    turns.alone(() => tasks.isolated(work))
  }
}

pub fn send_in_pieces(edit connection: listener.Connection, line: Str) {
  for piece in line.bytes.chunks(max_piece_size) { connection.send(piece) }
}

// ## Whether a reload is under way

type ReloadFlag { is_set: Bool = false }

shared port Reloads = ReloadFlag { begin, end, is_under_way }
default Reloads = ReloadFlag {}

const reload_ended = tasks.Notify.new()  // It may have succeeded or failed.

fn ReloadFlag.begin(edit self) { @is_set = true }

fn ReloadFlag.end(edit self) {
  @is_set = false
  reload_ended.wake_all()
}

fn ReloadFlag.is_under_way(self) -> Bool { @is_set }

// A reload counts as under way for as long as this is held.
unique type Reloading {} cleanup Reloads.end()

fn Reloading.new() -> Reloading {
  Reloads.begin()
  Reloading {}
}
