// An approval ends when nothing has been borrowed under it for its profile's idle time.
import server/http
import server/jobs
import server/saved_state { Tx }
import ./state { database, Approval, Pid, State }

// If the clock has been set back to before its last use, there's no telling how long it has been
// idle.
pub fn is_in_time(approval: Approval, now: Moment) -> Bool {
  approval.used_at <= now < approval.ends_at
}

// Starts an approval's idle time again, and returns it.
pub fn renew(edit state: State, pid: Pid, name: Str, now: Moment) -> Approval {
  claim state.approvals.row((pid, name)) == result and result.used_at == now
  claim state.approvals.differs_only_at((old state).approvals, (pid, name))

  profile = state.profiles.get(name) else panic("an approval ends with its profile")
  approval = state.approvals.get((pid, name)) else panic("the caller has just used it")
  renewed = Approval { ..approval, used_at: now, ends_at: now + profile.idle_time }
  state.approvals.put((pid, name), renewed)
  renewed
}

// Each loan checks the time itself. Removing the rows too keeps a change of the clock from bringing
// them back.
pub fn end_lapsed(edit state: State, now: Moment) {
  // Only those that are out of time end.
  claim every key: (Pid, Text) {
    if (old state).approvals.row(key) is some(was) and was.used_at <= now < was.ends_at {
      state.approvals.row(key) == was
    } else {
      state.approvals.row(key) is none
    }
  }

  for key in state.approvals.all().keys() {
    if state.approvals.get(key) is some(approval) and not is_in_time(approval, now) {
      state.approvals.remove(key)
    }
  }
}

fn end(edit state: State, edit _tx: Tx, key: (Pid, Text)) { state.approvals.remove(key) }

pub fn add_job(edit router: http.Router<Text>) {
  router.background(
    () => jobs.when_due(database, state => state.approvals.times(it => it.ends), end)
  )
}
