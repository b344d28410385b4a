// What terminals have asked for, and have no approval for. A request that has ended is removed, so
// that nothing can bring it back.
import error
import json { Json }
import uuid
import server/http { Created, Reply, Request, Response }
import server/verbs { Verbs }
import ./approvals { NewApproval, Reason }
import ./callers { Developer }
import ./idleness
import ./lending { Ask }
import ./processes { ProcessId }
import ./readings { Readings }
import ./state {
  database, Approval, ApprovalRequest, ClockReading, Link, Name, Pid, RefusedLoan, State,
}

const max_requests = 100
const lifetime = 5m

// What came of a loan that had no approval. A case that has a value gives the request's id.
pub type Outcome = waiting(Text) | denied(Text) | no_request

// Whether a loan has had this outcome under this key, and changed no other request.
spec fn is_recorded(
  before: State,
  after: State,
  key: (Pid, Text),
  ask: Ask,
  outcome: Outcome,
) -> Bool {
  was = before.requests.row(key)
  after.requests.differs_only_at(before.requests, key) and match outcome {
    :no_request => was is none and before.requests.size() >= 100 and after.requests.row(key) is none
    :denied(id) => was?.is_denied == true and was?.id == id and after.requests.row(key) == was
    :waiting(id) => after.requests.row(key) is some(request)
      and request.id == id
      and not request.is_denied
      and (request.latest.pid, request.latest.started) == (ask.process.pid, ask.process.started)
      and (request.latest.folder, request.latest.credential) == (ask.folder, ask.credential)
      and if was is some(joined) {
        joined.id == id and not joined.is_denied and request.count == joined.count + 1
      } else {
        before.requests.size() < 100 and request.count == 1
      }
  }
}

// Opens a request for the terminal of a loan that had no approval, or joins the one that it has.
pub fn open_or_join(edit state: State, ask: Ask, profile: Str, now: Moment) -> Outcome {
  // Nothing that a loan goes by changes.
  claim identical(state, State { ..old state, requests: state.requests })

  // It's recorded for this profile and the asker's terminal.
  claim (old state).processes.row(ask.process.pid) is some(process) and any it: Link {
    processes.is_terminal_of(old state, Link { pid: ask.process.pid, serial: process.serial }, it)
      and is_recorded(old state, state, (it.pid, Text(profile)), ask, result)
  }

  asker = processes.find(state, ask.process) else panic("its loan has just been decided")
  terminal = processes.terminal_of(state, Link { pid: ask.process.pid, serial: asker.serial })
  latest = RefusedLoan {
    pid: ask.process.pid,
    started: asker.started,
    program: asker.program,
    folder: ask.folder,
    credential: ask.credential,
  }

  key = (terminal.pid, Text(profile))
  if state.requests.get(key) is some(was) {
    if was.is_denied { return :denied(was.id) }
    joined = ApprovalRequest { ..was, count: was.count + 1, latest, ends_at: now + lifetime }
    state.requests.put(key, joined)
    return :waiting(was.id)
  }

  if state.requests.size() >= max_requests { return :no_request }

  // `tx.new_id()` would save its last id, and a refusal mustn't need the disk.
  id = "{uuid.v4(Random.bytes(16))}"
  state.requests.insert(key, ApprovalRequest {
    id,
    position: next_position(state),
    terminal: terminal.serial,
    count: 1,
    latest,
    is_denied: false,
    opened_at: now,
    ends_at: now + lifetime,
  })

  :waiting(id)
}

fn next_position(state: State) -> Int {
  var next = 0
  for row in state.requests.all() { next = max(next, row.value().position + 1) }
  next
}

// Returns the key of the request that has this id.
fn find(state: State, id: Str) -> (Pid, Text) {
  claim if succeeds { state.requests.row(result) is some(found) and found.id == id }
  claim if fails {
    every key: (Pid, Text) { state.requests.row(key)?.id != Text(id) }
  }

  for row in state.requests.all() {
    if row.value().id == id { return row.key() }
  }

  fail error.new(404, "There's no such request, or it has ended.", code: "unknown_request")
}

// Gives a request's terminal an inheritable approval for its profile, which ends the request.
fn give_approval(edit state: State, key: (Pid, Text), reason: Reason, now: Moment) -> Approval {
  claim if succeeds {
    (old state).requests.row(key) is some(asked)
      and state.approvals.row(key) == result
      and state.approvals.differs_only_at((old state).approvals, key)
      and result.holder == asked.terminal
      and result.request == asked.id
      and result.is_inheritable
      and result.reason == reason
  }

  (pid, profile) = key
  request = state.requests.get(key) else panic("the caller has just found it")
  terminal = processes.follow(state, Link { pid, serial: request.terminal })
    else panic("a request ends with its terminal")

  process = ProcessId { pid, started: terminal.started }
  name = Name(profile)  // allow(slow-guard): it's at most 100 bytes.
  new = NewApproval { process, profile: name, inheritable: true, reason }
  approvals.give(edit state, new, now, request.id)
}

fn mark_denied(edit state: State, key: (Pid, Text), now: Moment) {
  claim state.requests.row(key)?.is_denied == true
  claim state.requests.differs_only_at((old state).requests, key)

  // Nothing that a loan goes by changes.
  claim identical(state, State { ..old state, requests: state.requests })

  was = state.requests.get(key) else panic("the caller has just found it")
  if was.is_denied { return }
  state.requests.put(key, ApprovalRequest { ..was, is_denied: true, ends_at: now + lifetime })
}

pub fn end_for_process(edit state: State, pid: Pid) { _ = state.requests.remove_range(:under(pid)) }

pub fn end_for_profile(edit state: State, profile: Str) {
  // That profile's requests end, and the others stay as they were.
  claim every key: (Pid, Text) {
    if key.1 == profile {
      state.requests.row(key) is none
    } else {
      state.requests.row(key) == (old state).requests.row(key)
    }
  }

  for key in state.requests.all().keys() {
    if key.1 == profile { state.requests.remove(key) }
  }
}

// As with an approval, there's no telling how long one has waited if the clock has been set back to
// before its time began.
pub fn end_lapsed(edit state: State, now: Moment) {
  // Only those that are out of time end.
  claim every key: (Pid, Text) {
    if (old state).requests.row(key) is some(was) and was.ends_at - 5m <= now < was.ends_at {
      state.requests.row(key) == was
    } else {
      state.requests.row(key) is none
    }
  }

  for key in state.requests.all().keys() {
    ends_at = state.requests.read(key, request => request.ends_at) else continue
    if not (ends_at - lifetime <= now < ends_at) { state.requests.remove(key) }
  }
}

// The keys of the requests that time hasn't ended, in the order they were opened.
fn open_keys(state: State, clock: ClockReading) -> List<(Pid, Text)> {
  if idleness.has_lost_track(state, clock) { return [] }
  var open = List<(Int, (Pid, Text))>()
  for row in state.requests.all() {
    request = row.value()
    if clock.date < request.ends_at { open.push((request.position, row.key())) }
  }

  open.sorted().map(((_, key)) => key)
}

pub fn count_waiting(state: State, clock: ClockReading) -> Int {
  open_keys(state, clock).count(key => state.requests.read(key, it => it.is_denied) == false)
}

pub fn add_routes(edit router: http.Router<Text>) {
  router.read("GET /requests", list)
  router.write("POST /requests/:id/approve", approve)
  router.write("POST /requests/:id/deny", deny)
}

data TerminalView { process: ProcessId, program: Text }
data LoanView { process: ProcessId, program: Text, folder: Text, credential: Text }

pub data RequestView {
  id: Text,
  profile: Text,
  client: Text,
  production: Bool,
  denied: Bool,
  terminal: TerminalView,
  count: Int,
  last: LoanView,
  opened_at: Moment,
  ends_at: Moment,
}

fn view(state: State, pid: Pid, name: Str) -> RequestView {
  request = state.requests.get((pid, name)) else panic("the caller has just found it")
  profile = state.profiles.get(name) else panic("a request ends with its profile")
  terminal = state.processes.get(pid) else panic("a request ends with its terminal")
  loan = request.latest
  RequestView {
    id: request.id,
    profile: name,
    client: profile.client,
    production: profile.is_production,
    denied: request.is_denied,
    terminal: TerminalView {
      process: ProcessId { pid, started: terminal.started },
      program: terminal.program,
    },
    count: request.count,
    last: LoanView {
      process: ProcessId { pid: loan.pid, started: loan.started },
      program: loan.program,
      folder: Text(loan.folder),
      credential: loan.credential,
    },
    opened_at: request.opened_at,
    ends_at: request.ends_at,
  }
}

pub data RequestList is Json { items: List<RequestView> }

fn list(_: Developer, request: Request) -> RequestList {
  clock = Readings.current().clock
  database.read(request, state => list_at(state, clock))
}

pub fn list_at(state: State, clock: ClockReading) -> RequestList {
  RequestList { items: open_keys(state, clock).map(((pid, name)) => view(state, pid, name)) }
}

data Consent is Json { reason: Reason = "" }

// The body is read late, since only a lock comes before an unknown request.
fn approve(developer: Developer, request: Request, id: Str, body: http.Later<Consent>) -> Response {
  readings = Readings.refusing_unsaved_lock()
  database.write(request, developer.caller, (state, tx) => {
    // What's approved is the request that has this id.
    claim before give_approval(_, approved, _, _) {
      last find(_, id) returned found and found == approved
    }

    callers.confirm(tx, "developer")
    readings.remove_all_ended(edit state, tx.now)
    if state.is_locked { fail approvals.screen_is_locked() }
    key = find(state, id)
    approval = give_approval(edit state, key, body.read().reason, tx.now)
    Created(approvals.view(state, readings, key.0, key.1, approval)).respond()
  })
}

fn deny(developer: Developer, request: Request, id: Str) -> Response {
  readings = Readings.ignoring_unsaved_lock()
  database.write(request, developer.caller, (state, tx) => {
    callers.confirm(tx, "developer")
    tx.allow_when_full()
    readings.remove_all_ended(edit state, tx.now)
    mark_denied(edit state, find(state, id), tx.now)
    http.empty(204)
  })
}
