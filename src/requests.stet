// What terminals have asked for, and have no approval for. A request that has ended is removed, so
// that nothing can bring it back.
import json { Json }
import uuid
import server/http { Request }
import server/verbs { Verbs }
import ./callers { Developer }
import ./lending { Ask }
import ./processes { ProcessId }
import ./state { database, ApprovalRequest, Link, Pid, RefusedLoan, State }

const max_requests = 100
const lifetime = 5m

// What came of a loan that had no approval. A case that has a value gives the request's id.
pub type Outcome = waiting(Text) | no_request

// Opens a request for the terminal of a loan that had no approval, or joins the one that it has.
pub fn open_or_join(edit state: State, ask: Ask, profile: Str, now: Moment) -> Outcome {
  asker = processes.find(state, ask.process) else panic("its loan has just been decided")
  terminal = processes.terminal_of(state, Link { pid: ask.process.pid, serial: asker.serial })
  latest = RefusedLoan {
    pid: ask.process.pid,
    started: asker.started,
    program: asker.program,
    folder: ask.folder,
    credential: ask.credential,
  }

  key = (terminal.pid, Text(profile))
  if state.requests.get(key) is some(was) {
    joined = ApprovalRequest { ..was, count: was.count + 1, latest, ends_at: now + lifetime }
    state.requests.put(key, joined)
    return :waiting(was.id)
  }

  if state.requests.size() >= max_requests { return :no_request }

  // `tx.new_id()` would save its last id, and a refusal mustn't need the disk.
  id = "{uuid.v4(Random.bytes(16))}"
  state.requests.insert(key, ApprovalRequest {
    id,
    position: next_position(state),
    terminal: terminal.serial,
    count: 1,
    latest,
    opened_at: now,
    ends_at: now + lifetime,
  })

  :waiting(id)
}

fn next_position(state: State) -> Int {
  var next = 0
  for row in state.requests.all() { next = max(next, row.value().position + 1) }
  next
}

pub fn end_for_process(edit state: State, pid: Pid) { _ = state.requests.remove_range(:under(pid)) }

pub fn end_for_profile(edit state: State, profile: Str) {
  for key in state.requests.all().keys() {
    if key.1 == profile { state.requests.remove(key) }
  }
}

pub fn add_routes(edit router: http.Router<Text>) { router.read("GET /requests", list) }

data TerminalView { process: ProcessId, program: Text }
data LoanView { process: ProcessId, program: Text, folder: Text, credential: Text }

pub data RequestView {
  id: Text,
  profile: Text,
  client: Text,
  production: Bool,
  terminal: TerminalView,
  count: Int,
  last: LoanView,
  opened_at: Moment,
  ends_at: Moment,
}

fn view(state: State, pid: Pid, name: Str, request: ApprovalRequest) -> RequestView {
  profile = state.profiles.get(name) else panic("a request ends with its profile")
  terminal = state.processes.get(pid) else panic("a request ends with its terminal")
  loan = request.latest
  RequestView {
    id: request.id,
    profile: name,
    client: profile.client,
    production: profile.is_production,
    terminal: TerminalView {
      process: ProcessId { pid, started: terminal.started },
      program: terminal.program,
    },
    count: request.count,
    last: LoanView {
      process: ProcessId { pid: loan.pid, started: loan.started },
      program: loan.program,
      folder: Text(loan.folder),
      credential: loan.credential,
    },
    opened_at: request.opened_at,
    ends_at: request.ends_at,
  }
}

pub data RequestList is Json { items: List<RequestView> }

fn list(_: Developer, request: Request) -> RequestList {
  database.read(request, state => list_at(state))
}

pub fn list_at(state: State) -> RequestList {
  var rows = state.requests.all().to_list()
  rows.sort_by(((_, request)) => request.position)
  RequestList { items: rows.map(((key, request)) => view(state, key.0, key.1, request)) }
}
