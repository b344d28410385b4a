// The tree of running processes, as the helper has reported it.
import json { Json }
import ./approvals
import ./paths
import ./requests
import ./state { Link, Pid, Process, State }

// How a caller names a process. `started` tells it from the others that have had its number. It's
// only compared, so any unit will do.
pub data ProcessId is Json { pid: Pid, started: Int }

pub data Start {
  process: ProcessId,
  parent: ProcessId?,
  folder: Text?,
  program: Text = "",
  terminal: Bool = false,
}

pub data Move { process: ProcessId, folder: Text? }
pub data Exit { process: ProcessId }

pub type Event = start(Start) | move(Move) | exit(Exit)
pub Event is Json { tag = :member("type") }

// Returns none if the process was never reported, has exited, or has lost its number to another.
pub fn find(state: State, id: ProcessId) -> Process? {
  process = try state.processes.get(id.pid)
  if process.started == id.started { process } else { none }
}

pub fn link_to(state: State, id: ProcessId) -> Link? {
  process = try find(state, id)
  Link { pid: id.pid, serial: process.serial }
}

// Returns none if the linked process has gone, even if another has its number now.
pub fn follow(state: State, link: Link) -> Process? {
  process = try state.processes.get(link.pid)
  if process.serial == link.serial { process } else { none }
}

// Whether `other` is this process or one of its ancestors, with every process between them, and
// both ends, still running.
pub spec fn descends(state: State, link: Link, other: Link) -> Bool {
  claim if result {
    state.processes.row(other.pid)?.serial == other.serial and other.serial <= link.serial
  }

  decreases link.serial

  process = state.processes.row(link.pid) else return false
  process.serial == link.serial
    and (link == other or (process.parent is some(parent) and descends(state, parent, other)))
}

// Returns a process and then its ancestors, nearest first, up to the first that's gone.
pub fn lineage(state: State, first: Link) -> List<Link> {
  claim every other: Link { result.has(other) == descends(state, first, other) }
  claim every i in 0..result.size, j in 0..i { result[i].serial < result[j].serial }

  var links = List<Link>(), next: Link? = first
  while next is some(link) and follow(state, link) is some(process) {
    invariant every other: Link {
      descends(state, first, other)
        == (links.has(other) or (next is some(rest) and descends(state, rest, other)))
    }

    links.push(link)
    next = process.parent
  }

  links
}

// Whether `other` is marked as a terminal, and is this process or one of its ancestors.
spec fn is_marked_above(state: State, link: Link, other: Link) -> Bool {
  descends(state, link, other) and state.processes.row(other.pid)?.is_terminal == true
}

// A process's terminal is the nearest of those, which is the youngest, or else itself.
pub spec fn is_terminal_of(state: State, link: Link, terminal: Link) -> Bool {
  if is_marked_above(state, link, terminal) {
    every other: Link {
      if is_marked_above(state, link, other) { other.serial <= terminal.serial }
    }
  } else {
    terminal == link and every other: Link { not is_marked_above(state, link, other) }
  }
}

pub fn terminal_of(state: State, first: Link) -> Link {
  claim is_terminal_of(state, first, result)

  var next: Link? = first
  while next is some(link) and follow(state, link) is some(process) {
    invariant every other: Link {
      is_marked_above(state, first, other)
        == (next is some(rest) and is_marked_above(state, rest, other))
    }

    if process.is_terminal { return link }
    next = process.parent
  }

  first
}

// Whether the stored process with this number is this very one.
spec fn is_running(state: State, id: ProcessId) -> Bool {
  state.processes.row(id.pid)?.started == id.started
}

// Whether `folder` is the reported path in normal form, or none if that's missing or unreadable.
spec fn is_at(folder: paths.Folder?, reported: Text?) -> Bool {
  if reported is some(path) { folder == paths.normalize(path) } else { folder is none }
}

// Whether `parent` is the process that a start names, or none if that one wasn't running. A process
// isn't the child of the one whose number it takes.
spec fn is_parent(before: State, parent: Link?, start: Start) -> Bool {
  if start.parent is some(id) and id.pid != start.process.pid and is_running(before, id) {
    parent is some(link)
      and link.pid == id.pid
      and link.serial == before.processes.row(id.pid)?.serial
  } else {
    parent is none
  }
}

// The process that an event is about.
spec fn subject(event: Event) -> ProcessId {
  match event {
    :start(start) => start.process
    :move(move) => move.process
    :exit(exit) => exit.process
  }
}

// No event is refused, since that would lose the others that came with it. One about a process that
// isn't running changes nothing, and a folder that can't be read leaves its process with none.
pub fn apply(edit state: State, event: Event) {
  spec pid = subject(event).pid
  spec was_running = is_running(old state, subject(event))

  // A start is stored as it was reported, but for the end of a long program.
  claim if event is :start(start) {
    state.processes.row(pid) is some(process)
      and process.started == start.process.started
      and process.program == start.program.first_bytes(1000)
      and process.is_terminal == start.terminal
      and is_at(process.folder, start.folder)
      and is_parent(old state, process.parent, start)
  }

  // A move changes the folder and nothing else, and an exit removes the process.
  claim if event is :move(move) and was_running {
    state.processes.row(pid) is some(process)
      and is_at(process.folder, move.folder)
      and (old state).processes.row(pid) is some(was)
      and process == Process { ..was, folder: process.folder }
  }

  claim if event is :exit(_) and was_running { state.processes.row(pid) is none }

  // No other process changes, even one that has the same number.
  claim every other: Pid {
    if other != pid or not (was_running or event is :start(_)) {
      state.processes.row(other) == (old state).processes.row(other)
    }
  }

  // Approvals and requests end with the process that exits or loses its number, and the others are
  // left alone.
  claim every key: (Pid, Text) {
    if key.0 == pid and (event is :start(_) or (event is :exit(_) and was_running)) {
      state.approvals.row(key) is none and state.requests.row(key) is none
    } else {
      state.approvals.row(key) == (old state).approvals.row(key)
        and state.requests.row(key) == (old state).requests.row(key)
    }
  }

  match event {
    :start(start) => add(edit state, start)
    :move(move) => if find(state, move.process) is some(process) {
      state.processes.put(move.process.pid, Process { ..process, folder: folder_of(move.folder) })
    }
    :exit(exit) => if find(state, exit.process) is not none { remove(edit state, exit.process.pid) }
  }
}

fn folder_of(path: Text?) -> paths.Folder? { paths.normalize(try path) }

const max_program_bytes = 1000

// Every start is a new process, even if the exit of the last one with its number was never
// reported, and even if the two have the same start time.
fn add(edit state: State, start: Start) {
  claim every profile: Text { state.approvals.row((start.process.pid, profile)) is none }
  claim state.processes.row(start.process.pid) is some(process)
    and process.serial > (old state).last_serial

  remove(edit state, start.process.pid)
  parent = if start.parent is some(id) { link_to(state, id) } else { none }
  state.last_serial += 1
  state.processes.insert(start.process.pid, Process {
    serial: state.last_serial,
    started: start.process.started,
    parent,
    folder: folder_of(start.folder),
    program: start.program.first_bytes(max_program_bytes),
    is_terminal: start.terminal,
  })
}

fn remove(edit state: State, pid: Pid) {
  approvals.end_for_process(edit state, pid)
  requests.end_for_process(edit state, pid)
  state.processes.remove(pid)
}

// Ends every approval and request, and forgets as many processes as one change has time for.
// Returns true once none is left.
pub fn forget_some(edit state: State) -> Bool {
  claim every key: (Pid, Text) {
    state.approvals.row(key) is none and state.requests.row(key) is none
  }

  claim if result {
    every pid: Pid { state.processes.row(pid) is none }
  }

  batch = 5000
  state.approvals.clear()
  state.revoked.clear()
  state.requests.clear()
  state.processes.remove_range(:all, limit: batch).size < batch
}
