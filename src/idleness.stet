// An approval ends when nothing has been borrowed under it for its profile's idle time, or when the
// service loses track of the time.
import unix { Process }
import ./state { Approval, ClockReading, Pid, State }

// If the clock has been set back to before its last use, there's no telling how long it has been
// idle.
pub fn is_in_time(approval: Approval, now: Moment) -> Bool {
  approval.used_at <= now < approval.ends_at
}

// Starts an approval's idle time again, and returns it.
pub fn renew(edit state: State, pid: Pid, name: Str, now: Moment) -> Approval {
  claim state.approvals.row((pid, name)) == result and result.used_at == now
  claim state.approvals.differs_only_at((old state).approvals, (pid, name))

  profile = state.profiles.get(name) else panic("an approval ends with its profile")
  approval = state.approvals.get((pid, name)) else panic("the caller has just used it")
  renewed = Approval { ..approval, used_at: now, ends_at: now + profile.idle_time }
  state.approvals.put((pid, name), renewed)
  renewed
}

// Removing the rows keeps a change of the clock from bringing them back.
pub fn end_lapsed(edit state: State, now: Moment) {
  // Only those that are out of time end.
  claim every key: (Pid, Text) {
    if (old state).approvals.row(key) is some(was) and was.used_at <= now < was.ends_at {
      state.approvals.row(key) == was
    } else {
      state.approvals.row(key) is none
    }
  }

  for key in state.approvals.all().keys() {
    if state.approvals.get(key) is some(approval) and not is_in_time(approval, now) {
      state.approvals.remove(key)
    }
  }
}

// Clocks are often put right by a little, and `tx.now` stands still through a step of this size.
const max_step_back = 1m

pub fn since_boot() -> Duration {
  Duration.from_ms(Process.read_clock(:since_boot) / 1_000_000)
}

pub fn read_clock() -> ClockReading { ClockReading { since_boot: since_boot(), date: Clock.now() } }

// How much more the date has moved than the time that has passed. A reading can reach its change
// after a later one, and then it tells us nothing new.
fn gain(mark: ClockReading, clock: ClockReading) -> Duration {
  if clock.since_boot < mark.since_boot { return 0s }
  (clock.date - mark.date) - (clock.since_boot - mark.since_boot)
}

// The mark is the reading at which the date was furthest ahead, so small steps back add up.
fn is_set_back(state: State, clock: ClockReading) -> Bool {
  state.clock_mark.get(0) is some(mark) and gain(mark, clock) + max_step_back < 0s
}

// Whether every stored approval and request is over. If the clock has been set back, their end
// times are all too late. If there's no mark, they're from before the service started, and their
// process numbers may be other programs' by now.
pub fn has_lost_track(state: State, clock: ClockReading) -> Bool {
  not state.clock_mark.has(0) or is_set_back(state, clock)
}

// This also keeps the mark up to date.
pub fn end_all_if_lost_track(edit state: State, clock: ClockReading) {
  claim every key: (Pid, Text) {
    state.approvals.row(key)
      == if (old state).clock_mark.row(0) is none or is_set_back(old state, clock) {
        none
      } else {
        (old state).approvals.row(key)
      }
  }

  claim every key: (Pid, Text) {
    if (old state).clock_mark.row(0) is none or is_set_back(old state, clock) {
      state.revoked.row(key) is none
    } else {
      state.revoked.row(key) == (old state).revoked.row(key)
    }
  }

  if has_lost_track(state, clock) {
    state.approvals.clear()
    state.revoked.clear()
    state.requests.clear()
  } else if state.clock_mark.get(0) is some(mark) and gain(mark, clock) <= 0s {
    return
  }

  state.clock_mark.put(0, clock)
}
