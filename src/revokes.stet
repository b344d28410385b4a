// Revoking approvals, and undoing that. What the latest revoke removed is set aside, where it lends
// nothing, and whatever would have ended an approval still ends it there.
import error
import json { Json }
import server/http { Request, Response }
import server/saved_state { Tx }
import server/verbs { Verbs }
import ./approvals { ApprovalView }
import ./callers { Developer }
import ./idleness
import ./processes
import ./readings { Readings }
import ./state { Link, Name, Pid, State, database }

// Revokes the approvals that have these keys. Unless there are none, that's now the latest revoke.
fn set_aside(edit state: State, keys: [(Pid, Text)]) {
  claim if keys.is_empty() { identical(state, old state) } else { state.can_undo }

  // Just those are removed, and they're all that's kept.
  claim every key: (Pid, Text) {
    if keys.has(key) {
      state.approvals.row(key) is none
        and state.revoked.row(key)?.value == (old state).approvals.row(key)
    } else {
      state.approvals.row(key) == (old state).approvals.row(key)
        and (keys.is_empty() or state.revoked.row(key) is none)
    }
  }

  if keys.is_empty() { return }
  state.can_undo = true
  state.revoked.clear()
  for key in keys {
    approval = state.approvals.get(key) else panic("the caller has just found it")
    state.revoked.put(key, Frozen.of(approval))
  }

  for key in keys { state.approvals.remove(key) }
}

// Revokes every approval, and keeps none for an undo.
fn discard_all(edit state: State) {
  claim state.approvals.size() == 0
  claim if (old state).approvals.size() == 0 { identical(state, old state) }

  if state.approvals.size() == 0 { return }
  state.can_undo = false
  state.revoked.clear()
  state.approvals.clear()
}

// This isn't part of `Readings.remove_all_ended`, since a loan needn't walk the revoked approvals.
pub fn end_lapsed(edit state: State, now: Moment) {
  // Only those that are out of time end.
  claim every key: (Pid, Text) {
    if (old state).revoked.row(key) is some(was) and was.used_at <= now < was.ends_at {
      state.revoked.row(key) == was
    } else {
      state.revoked.row(key) is none
    }
  }

  for (key, approval) in state.revoked.all().to_list() {
    if not idleness.is_in_time(approval.value, now) { state.revoked.remove(key) }
  }
}

// Whether an undo should bring back the approval that has this key.
spec fn comes_back(state: State, key: (Pid, Text)) -> Bool {
  state.revoked.row(key) is not none and state.approvals.row(key) is none
}

// Undoes the latest revoke, and returns the keys of the approvals that came back.
fn put_back(edit state: State) -> List<(Pid, Text)> {
  claim if (old state).is_locked or not (old state).can_undo { fails }
  claim if fails { identical(state, old state) }

  // Otherwise it's only refused near the limit.
  claim if fails and not state.is_locked and state.can_undo {
    state.approvals.size() + state.revoked.size() > 1000
  }

  // Each comes back as it was, unless there's a newer one. No other approval changes.
  claim every key: (Pid, Text) {
    if succeeds {
      result.has(key) == comes_back(old state, key)
        and state.approvals.row(key)
          == if comes_back(old state, key) {
            (old state).revoked.row(key)?.value
          } else {
            (old state).approvals.row(key)
          }
    }
  }

  // Just the inheritable ones that come back end a request.
  claim every key: (Pid, Text) {
    if succeeds
        and comes_back(old state, key)
        and state.approvals.row(key)?.is_inheritable == true {
      state.requests.row(key) is none
    } else {
      state.requests.row(key) == (old state).requests.row(key)
    }
  }

  // Nothing is left for a second undo.
  claim if succeeds { not state.can_undo and state.revoked.size() == 0 }

  claim if succeeds { state.approvals.size() <= 1000 }

  if state.is_locked { fail approvals.screen_is_locked() }
  if not state.can_undo {
    fail error.new(404, "There's no revoke to undo.", code: "nothing_to_undo")
  }

  keys = state.revoked.all().keys().filter(key => not state.approvals.has(key))
  if state.approvals.size() + keys.size > approvals.max_approvals { fail approvals.too_many() }

  for done, key in keys {
    invariant every other: (Pid, Text) {
      state.approvals.row(other)
        == if keys[..done].has(other) {
          state.revoked.row(other)?.value
        } else {
          (old state).approvals.row(other)
        }
    }

    approval = state.revoked.get(key) else panic("its key has just been listed")
    _ = processes.follow(state, Link { pid: key.0, serial: approval.holder })
      else panic("a revoked approval ends with its holder")

    state.approvals.put(key, approval.value)
    if approval.is_inheritable { state.requests.remove(key) }
  }

  state.revoked.clear()
  state.can_undo = false
  keys
}

pub fn add_routes(edit router: http.Router<Text>) {
  router.write("DELETE /approvals/:pid/:profile", revoke)
  router.write("DELETE /approvals", revoke_all)
  router.write("POST /approvals/undo", undo)
}

// Every revoke's change begins with this. It leaves just the approvals that the status shows, so
// that one which has already ended can't make it count as a revoke.
fn begin_revoke(edit state: State, edit tx: Tx, readings: Readings) {
  callers.confirm(tx, "developer")
  tx.allow_when_full()
  readings.remove_all_ended(edit state, tx.now)
}

fn revoke(developer: Developer, request: Request, pid: Pid, profile: Name) -> Response {
  readings = Readings.current()
  database.write(request, developer.caller, (state, tx) => {
    begin_revoke(edit state, edit tx, readings)
    if not state.approvals.has((pid, profile)) { fail error.not_found() }
    set_aside(edit state, [(pid, Text(profile))])
    http.empty(204)
  })
}

// Revoking matters more than being able to undo it, and more than its idempotency key. So each time
// that there's no room, this gives up one of those and tries again.
//
// The library says that a request's second `database.write` gets 500. It does work after a 507, but
// nothing promises that. If it stops, "A repeat under its key leaves a newer approval alone" in
// test/low_memory.py will fail.
fn revoke_all(developer: Developer, request: Request) -> Response {
  readings = Readings.current()
  for keeps_undo in [true, false] {
    return database.write(request, developer.caller, (state, tx) => {
      remove_approvals(edit state, edit tx, readings, keeps_undo)
      http.empty(204)
    }) catch error.Error { status: 507, .. } {
      continue
    }
  }

  // Unlike a write, this saves no key.
  database.change(developer.caller, (state, tx) => {
    remove_approvals(edit state, edit tx, readings, keeps_undo: false)
  })

  http.empty(204)
}

fn remove_approvals(edit state: State, edit tx: Tx, readings: Readings, keeps_undo: Bool) {
  begin_revoke(edit state, edit tx, readings)
  if keeps_undo {
    set_aside(edit state, state.approvals.all().keys())
  } else {
    discard_all(edit state)
  }
}

data Undone is Json { restored: List<ApprovalView> }

fn undo(developer: Developer, request: Request) -> Response {
  readings = Readings.refusing_unsaved_lock()
  database.write(request, developer.caller, (state, tx) => {
    callers.confirm(tx, "developer")
    readings.remove_all_ended(edit state, tx.now)
    end_lapsed(edit state, tx.now)
    keys = put_back(edit state)
    restored = keys.map(key => {
      approval = state.approvals.get(key) else panic("it has just come back")
      approvals.view(state, readings, key.0, key.1, approval)
    })

    http.json_of(200, Undone { restored })
  })
}
