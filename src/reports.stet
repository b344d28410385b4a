// The helper's routes, and the developer's view of what it has reported.
import json { Json }
import server/http { Request, Response }
import server/verbs { Verbs }
import ./callers { Developer, Helper }
import ./pages { Page, Wanted }
import ./processes { Event }
import ./silence
import ./state { database, Pid, Process, State }

pub fn add_routes(edit router: http.Router<Text>) {
  router.read("GET /processes", list)

  // `:finish` saves a report even if the helper hangs up without waiting for the reply.
  router.with(http.Options { max_body: 8 << 20, slow: :finish }, group => {
    group.write("POST /processes/events", record)
    group.write("DELETE /processes", reset)
  })
}

type Events = List<Event> where it.size <= 1000
data Report is Json { events: Events }

fn record(helper: Helper, request: Request, sent: Report) -> Response {
  response = database.write(request, helper.caller, (state, tx) => {
    callers.confirm(tx, "helper")
    for event in sent.events { processes.apply(edit state, event) }
    http.empty(204)
  })

  silence.hear(helper)
  response
}

// The helper calls this when it starts, and whenever it may have missed an event. It ignores
// idempotency keys, which a helper that has just restarted may well be using again.
fn reset(helper: Helper) {
  loop {
    is_done = database.change(helper.caller, (state, tx) => {
      callers.confirm(tx, "helper")
      tx.allow_when_full()
      processes.forget_some(edit state)
    })

    if is_done { break }
  }

  silence.hear(helper)
}

// `parent` is the parent's number, for as long as that process runs.
pub data ProcessView {
  pid: Pid,
  started: Int,
  parent: Pid?,
  folder: Text?,
  program: Text,
  terminal: Bool,
}

ProcessView is Json { writes_null = true }

fn view(state: State, pid: Pid, process: Process) -> ProcessView {
  ProcessView {
    pid,
    started: process.started,
    parent: if process.parent is some(link) and processes.follow(state, link) is not none {
      link.pid
    } else {
      none
    },
    folder: process.folder.map(folder => Text(folder)),
    program: process.program,
    terminal: process.is_terminal,
  }
}

fn list(_: Developer, request: Request, wanted: Wanted) -> Page<ProcessView> {
  database.read(request, state => page(state, wanted))
}

pub fn page(state: State, wanted: Wanted) -> Page<ProcessView> {
  running = state.processes.all()
  pages.of(running.page(wanted.from, wanted.limit, (pid, process) => view(state, pid, process)))
}
