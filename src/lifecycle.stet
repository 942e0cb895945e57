// The life of one connection's session. OPEN begins it, REFRESH moves it to the newest snapshot,
// and it ends when its snapshot expires. Nothing here waits, or knows of sockets.
import ./names { NamedChoice }
import ./protocol { Reply, Request }
import ./refusal { Refusal }
import ./session { Session }
import ./snapshots { Hold, Snapshots }

pub type State = not_open | open(Opened) | expired

// A session, and its hold on the snapshot that it's searching.
pub type Opened { pub readonly hold: Hold, session: Session }

// The session's snapshot has expired, and the session hasn't let go of it yet.
pub fn State.is_outdated(self) -> Bool {
  self is :open(opened) and Snapshots.has_expired(opened.hold.serial)
}

pub fn State.carry_out(edit self, request: Request) -> Reply fails Refusal {
  claim never panics

  // OPEN keeps nothing of the session before it, even on the same snapshot.
  claim if request is :open {
    succeeds and self is :open(opened) and opened.session.is_new()
  }

  // It takes the newest catalog together with the serial by which that one will expire.
  claim if request is :open {
    last Snapshots.newest returned newest
      and self is :open(opened)
      and opened.hold.serial == newest.serial
      and identical(opened.session.catalog, newest.catalog)
  }

  // REFRESH does too, unless the session is already there, and its reply has what was dropped. It's
  // only refused if the session would remember too much, and then it changes nothing.
  claim if request is :refresh and old self is :open(before) {
    last Snapshots.newest returned newest
      and if fails {
        fails Refusal.session_too_large
          and identical(self, old self)
          and before.hold.serial != newest.serial
          and before.session.is_too_large_for(newest.catalog)
      } else {
        result is :to_refresh(dropped)
          and self is :open(after)
          and after.hold.serial == newest.serial
          and if before.hold.serial == newest.serial {
            identical(self, old self) and dropped.is_empty()
          } else {
            identical(after.session.catalog, newest.catalog)
              and after.session.continues(before.session, dropped)
          }
      }
  }

  claim if request is :query(query) { succeeds and result == :to_query(query) }
  claim if request is :open | :change(_) and succeeds { result is :to_query(:status) }

  // No other request moves a session to another snapshot, or revives one that has expired.
  claim if request is :change(change)
      and old self is :open(before)
      and before.session.allows(change) {
    succeeds
      and self is :open(after)
      and identical(after.hold, before.hold)
      and identical(after.session.catalog, before.session.catalog)
      and after.session.follows(before.session, change)
  } else {
    request is :open or (request is :refresh and old self is :open(_)) or identical(self, old self)
  }

  match request {
    :open => {
      snapshot = Snapshots.newest()
      self = :open(Opened { hold: Hold(snapshot.serial), session: Session(snapshot.catalog) })
      :to_query(:status)
    }
    :refresh => :to_refresh(@opened().refresh())
    :change(change) => {
      @session().apply(change)
      :to_query(:status)
    }
    :query(query) => :to_query(query)
  }
}

pub fn State.session(edit self) -> edit Session fails Refusal { @opened().session }

fn State.opened(edit self) -> edit Opened fails Refusal {
  match edit self {
    :open(opened) => opened
    :not_open => fail Refusal.not_open
    :expired => fail Refusal.expired
  }
}

// Moves to the newest snapshot, and returns the filters that were dropped.
fn Opened.refresh(edit self) -> List<NamedChoice> fails Refusal {
  // An earlier file that's published again has the same name, but expires later.
  snapshot = Snapshots.newest()
  if snapshot.serial == @hold.serial { return [] }

  dropped = @session.move_to(snapshot.catalog)
  @hold = Hold(snapshot.serial)
  dropped
}
