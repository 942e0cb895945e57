// Lets requests and reloads work side by side, or have a turn alone. Turns begin in the order that
// they're asked for. short_memory.stet decides who needs to be alone.
import semaphore
import tasks { CancelReason }

// Whoever works alone stays at the head of the line, and the others only pass through it.
pub shared port Line = semaphore.Semaphore

pub fn new_line() -> semaphore.Semaphore { semaphore.Semaphore.new(1) }

// Those who are working side by side.
type Crowd { size: Int = 0 }

shared port Working = Crowd { enter, leave, is_empty }
default Working = Crowd {}

const emptied = tasks.Notify.new()

fn Crowd.enter(edit self) { @size += 1 }

fn Crowd.leave(edit self) {
  @size -= 1
  if @is_empty() { emptied.wake_all() }
}

fn Crowd.is_empty(self) -> Bool { @size == 0 }

unique type Turn {} cleanup Working.leave()

fn Turn.new() -> Turn {
  Working.enter()
  Turn {}
}

// Returns once all who came earlier have gone through, and nobody is working alone.
pub fn wait_in_line() fails CancelReason {
  semaphore.with_permit(Line, () => {})
}

pub fn beside_others<R: Any, E>(work: fn() -> R fails E | CancelReason) -> R
    fails E | CancelReason {
  _turn = semaphore.with_permit(Line, () => Turn())
  work()
}

// Waits for the work that's under way to end, and lets no more begin until this has.
pub fn alone<R: Any, E>(work: fn() -> R fails E | CancelReason) -> R fails E | CancelReason {
  semaphore.with_permit(Line, () => {
    if not emptied.wait_until(() => Working.is_empty()) { fail CancelReason.shutdown }
    work()
  })
}
