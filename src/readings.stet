// What a route has to know before it goes by the stored approvals or requests. Time, a restart, the
// helper's silence or a lock may have ended some that are still there.
import tasks
import server/http
import server/rules
import ./approvals
import ./idleness
import ./requests
import ./revokes
import ./screen
import ./silence
import ./state { database, ClockReading, Spell, State }

// A change can't take these, so take them just before it.
pub type Readings {
  lock_count: Int,
  pub readonly has_unsaved_lock: Bool,
  pub readonly clock: ClockReading,
  pub readonly spell: Spell,
}

pub fn Readings.current() -> Readings {
  Readings {
    lock_count: screen.lock_count(),  // This comes first, so that no lock falls between the two.
    has_unsaved_lock: screen.has_unsaved_lock(),
    clock: idleness.read_clock(),
    spell: silence.current_spell(),
  }
}

// This is for a route that a lock refuses. An unsaved lock is refused here, ahead of the route's
// write, which might repeat an earlier reply. The change still has to refuse a saved one.
pub fn Readings.refusing_unsaved_lock() -> Readings {
  readings = Readings.current()
  if readings.has_unsaved_lock { fail approvals.screen_is_locked() }
  readings
}

// This is for a change that uses no approval, and has to work on a full disk. Removing what the
// lock has ended would need the disk.
pub fn Readings.ignoring_unsaved_lock() -> Readings {
  Readings { ..Readings.current(), has_unsaved_lock: false }
}

pub fn Readings.is_locked(self, state: State) -> Bool { @has_unsaved_lock or state.is_locked }

// Whether a lock has arrived since these were taken, saved or not.
pub fn Readings.has_newer_lock(self) -> Bool { screen.lock_count() != @lock_count }

// Removes the approvals and requests that have ended, whatever ended them. A change calls this
// before it uses or makes one.
pub fn Readings.remove_all_ended(self, edit state: State, now: Moment) {
  claim state.spell().number >= @spell.number

  idleness.end_all_if_lost_track(edit state, @clock)  // after a restart, or a step back
  silence.catch_up(edit state, @spell)
  idleness.end_lapsed(edit state, now)
  requests.end_lapsed(edit state, now)
  if @has_unsaved_lock { approvals.end_production(edit state) }
}

// This runs even when nothing is due, so that the clock's mark keeps up with a date that moves
// forward.
pub fn add_cleanup_job(edit router: http.Router<Text>) {
  router.background(() => {
    loop {
      readings = Readings.ignoring_unsaved_lock()

      // The store logs why a change wasn't saved, and the next round does its work.
      database.change(rules.no_caller(), (state, tx) => {
        tx.allow_when_full()
        readings.remove_all_ended(edit state, tx.now)
        revokes.end_lapsed(edit state, tx.now)
      }) catch _ {}

      if tasks.sleep(1s) is not :woke { return }
    }
  })
}
