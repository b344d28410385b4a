// Giving approvals, showing them, and ending them. An approval that has ended is removed, even
// from those that are revoked, so that nothing can bring it back.
import error
import json { Json }
import server/http { Created, Reply, Request, Response }
import server/verbs { Verbs }
import ./callers { Developer }
import ./idleness
import ./processes { ProcessId }
import ./profiles
import ./readings { Readings }
import ./requests
import ./state { Approval, Name, Pid, State, database }
import ./silence

// It keeps the status short, and lets one change end them all.
pub const max_approvals = 1000

pub type Reason = Text where it.size <= 1000

pub data NewApproval is Json {
  process: ProcessId,
  profile: Name,
  inheritable: Bool,
  reason: Reason = "",
}

// This replaces the approval that the process already has for that profile, if there is one.
pub fn give(edit state: State, new: NewApproval, now: Moment, request: Text? = none) -> Approval {
  // It's only refused at a lock, for a profile or a process that isn't there, for production while
  // the helper is silent, or at the limit.
  claim succeeds
    == (not (old state).is_locked
      and (old state).profiles.row(new.profile) is some(wanted)
      and not (wanted.is_production and (old state).spell().is_silent())
      and (old state).processes.row(new.process.pid)?.started == new.process.started
      and ((old state).approvals.size() < 1000
        or (old state).approvals.row((new.process.pid, new.profile)) is not none))

  // What's stored is what the developer asked for, and no other approval changes.
  claim if succeeds {
    state.approvals.row((new.process.pid, new.profile)) == result
      and result.is_inheritable == new.inheritable
      and result.reason == new.reason
      and result.request == request
      and state.processes.row(new.process.pid) is some(holder)
      and result.holder == holder.serial
      and result.approved_in == holder.folder
      and state.approvals.differs_only_at((old state).approvals, (new.process.pid, new.profile))
  }

  // It ends its holder's request for that profile if it's inheritable, and no other.
  claim every key: (Pid, Text) {
    if succeeds and new.inheritable and key.0 == new.process.pid and key.1 == new.profile {
      state.requests.row(key) is none
    } else {
      state.requests.row(key) == (old state).requests.row(key)
    }
  }

  if state.is_locked { fail screen_is_locked() }

  profile = profiles.named(state, new.profile)
  holder = processes.find(state, new.process)
    else fail error.new(404, "The helper hasn't reported that process.", code: "unknown_process")

  if profile.is_production and state.spell().is_silent() {
    fail error.conflict("The helper is silent, so a lock can't be heard.", code: "helper_silent")
  }

  if state.approvals.size() >= max_approvals
      and not state.approvals.has((new.process.pid, new.profile)) {
    fail too_many()
  }

  approval = Approval {
    holder: holder.serial,
    is_inheritable: new.inheritable,
    reason: new.reason,
    approved_at: now,
    approved_in: holder.folder,
    request,
    used_at: now,
    ends_at: now + profile.idle_time,
  }

  state.approvals.put((new.process.pid, new.profile), approval)
  if new.inheritable { state.requests.remove((new.process.pid, new.profile)) }
  approval
}

pub fn screen_is_locked() -> error.Error {
  error.conflict("The screen is locked.", code: "screen_locked")
}

pub fn too_many() -> error.Error {
  error.conflict("There are too many approvals. Revoke one first.", code: "too_many")
}

pub fn end_for_process(edit state: State, pid: Pid) {
  _ = state.approvals.remove_range(:under(pid))
  _ = state.revoked.remove_range(:under(pid))
}

pub fn end_for_profile(edit state: State, profile: Str) {
  // That profile's approvals end, and the others stay as they were.
  claim every key: (Pid, Text) {
    if key.1 == profile {
      state.approvals.row(key) is none and state.revoked.row(key) is none
    } else {
      state.approvals.row(key) == (old state).approvals.row(key)
        and state.revoked.row(key) == (old state).revoked.row(key)
    }
  }

  for key in state.approvals.all().keys() {
    if key.1 == profile { state.approvals.remove(key) }
  }

  for key in state.revoked.all().keys() {
    if key.1 == profile { state.revoked.remove(key) }
  }
}

pub fn end_production(edit state: State) {
  claim every pid: Pid, profile: Text {
    if (old state).profiles.row(profile)?.is_production == true {
      state.approvals.row((pid, profile)) is none and state.revoked.row((pid, profile)) is none
    } else {
      state.approvals.row((pid, profile)) == (old state).approvals.row((pid, profile))
        and state.revoked.row((pid, profile)) == (old state).revoked.row((pid, profile))
    }
  }

  for key in state.approvals.all().keys() {
    if state.profiles.get(key.1)?.is_production == true { state.approvals.remove(key) }
  }

  for key in state.revoked.all().keys() {
    if state.profiles.get(key.1)?.is_production == true { state.revoked.remove(key) }
  }
}

pub fn add_routes(edit router: http.Router<Text>) {
  router.read("GET /status", status)
  router.write("POST /approvals", add)
}

data Origin {
  process: ProcessId,
  program: Text,
  folder: Text?,
  at: Moment,
  reason: Text,
  request: Text?,
}

Origin is Json { writes_null = true }

pub data ApprovalView is Json {
  profile: Text,
  client: Text,
  production: Bool,
  inheritable: Bool,
  unlocked: Bool,
  origin: Origin,
  ends_at: Moment,
}

pub fn view(
  state: State,
  readings: Readings,
  pid: Pid,
  name: Str,
  approval: Approval,
) -> ApprovalView {
  profile = state.profiles.get(name) else panic("an approval ends with its profile")
  holder = state.processes.get(pid) else panic("an approval ends with its process")
  ApprovalView {
    profile: name,
    client: profile.client,
    production: profile.is_production,
    inheritable: approval.is_inheritable,
    unlocked: not readings.is_locked(state),
    origin: Origin {
      process: ProcessId { pid, started: holder.started },
      program: holder.program,
      folder: approval.approved_in.map(folder => Text(folder)),
      at: approval.approved_at,
      reason: approval.reason,
      request: approval.request,
    },
    ends_at: approval.ends_at,
  }
}

pub data Status is Json {
  screen_locked: Bool,
  helper_silent: Bool,
  waiting: Int,
  approvals: List<ApprovalView>,
}

fn status(_: Developer, request: Request) -> Status {
  readings = Readings.current()
  database.read(request, state => status_at(state, readings))
}

// A read can't call `Readings.remove_all_ended`, so this leaves out what that would remove.
pub fn status_at(state: State, readings: Readings) -> Status {
  Readings { has_unsaved_lock, clock, spell, .. } = readings
  are_all_over = idleness.has_lost_track(state, clock)
  is_production_over =
    has_unsaved_lock or spell.is_silent() or silence.has_ended_production(state, spell)
  var approvals = List<ApprovalView>()
  for row in state.approvals.all() {
    (pid, profile) = row.key()
    approval = row.value()
    if are_all_over or approval.ends_at <= clock.date { continue }
    shown = view(state, readings, pid, profile, approval)
    if not (shown.production and is_production_over) { approvals.push(shown) }
  }

  Status {
    screen_locked: readings.is_locked(state),
    helper_silent: spell.is_silent(),
    waiting: requests.count_waiting(state, clock),
    approvals,
  }
}

fn add(developer: Developer, request: Request, new: NewApproval) -> Response {
  readings = Readings.refusing_unsaved_lock()
  database.write(request, developer.caller, (state, tx) => {
    callers.confirm(tx, "developer")
    readings.remove_all_ended(edit state, tx.now)
    approval = give(edit state, new, tx.now)
    Created(view(state, readings, new.process.pid, new.profile, approval)).respond()
  })
}
