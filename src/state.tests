// Each test breaks a rule in `State.rules` on purpose, so that it's noticed if the rule is
// weakened.

const shell = Process { serial: 1, started: 1, parent: none, folder: none, program: "zsh" }

const approval = Approval {
  holder: 1,
  is_inheritable: false,
  reason: "",
  approved_at: Moment.epoch(),
  approved_in: none,
  used_at: Moment.epoch(),
  ends_at: Moment.epoch() + 15m,
}

fn production(client: Name) -> Profile { Profile { client, is_production: true, idle_time: 15m } }

const reading = ClockReading { date: Moment.epoch(), since_boot: 0s }

// Returns the name of the rule that this caller's change would break, or "" if there's none.
// `is_first` makes it the first change since the service started. `request` is one that the shell
// has, for the profile globex, and `revoked` is an approval for it that has been set aside.
fn broken_by(
  change: fn(edit State),
  caller: Str = "developer",
  at: Duration = 0s,
  is_first: Bool = false,
  request: ApprovalRequest? = none,
  revoked: Approval? = none,
) -> Text {
  var before = State { last_serial: 1 }
  for client in ["acme", "globex"] { before.profiles.put(client, production(client)) }
  before.folders.put("/acme/", "acme")
  before.credentials.put(("globex", "aws"), Sealed("sealed"))
  before.processes.put(1, shell)
  before.approvals.put((1, "acme"), approval)
  before.spell_mark.put(0, Spell { number: 1 })
  if request is some(stored) { before.requests.put((1, "globex"), stored) }
  if revoked is some(stored) { before.revoked.put((1, "globex"), Frozen.of(stored)) }
  if not is_first { before.clock_mark.put(0, reading) }

  var after = copy before, tx = saved_state.fake_tx(caller, Moment.epoch() + at)
  change(edit after)
  saved_state.run_rules(before, after, edit tx)
  if tx.broken_rule is some(broken) { "{broken}" } else { "" }
}

test "a change that does no harm passes" {
  expect broken_by(state => state.approvals.put((1, "globex"), approval)) == ""
}

test "nothing moves to another client" {
  expect broken_by(state => state.profiles.put("acme", production("globex")))
    .contains("a profile never moves")
  expect broken_by(state => state.folders.put("/acme/", "globex")).contains("a folder never moves")
  expect broken_by(state => state.profiles.remove(each("acme", "globex")))
    .contains("leaves nothing")
}

test "only a folder's own client gets it in another spelling" {
  expect broken_by(state => state.folders.put("/ACME/", "globex")).contains("no two clients")
  expect broken_by(state => state.folders.put("/ACME/", "acme")) == ""
}

test "nothing waits for a profile that another client may create" {
  expect broken_by(state => state.credentials.put(("later", "aws"), Sealed("sealed")))
    .contains("needs its profile")
  expect broken_by(state => state.folders.put("/later/", "later")).contains("needs its profile")
}

test "a process passes nothing on to the next with its number" {
  expect broken_by(state => state.processes.put(2, shell)).contains("never used again")
  expect broken_by(state => state.processes.remove(1), "helper").contains("ends with its process")
  expect broken_by(state => {
    state.last_serial = 2
    state.processes.put(1, Process { ..shell, serial: 2 })
  }, "helper").contains("ends with its process")
}

test "a running process changes only its folder, and only on the helper's word" {
  moved = Process { ..shell, folder: paths.normalize("/acme") }
  expect broken_by(state => state.processes.put(1, moved), "helper") == ""
  for changed in [
    Process { ..shell, started: 2 },
    Process { ..shell, is_terminal: true },
    Process { ..shell, parent: Link { pid: 2, serial: 0 } },
  ] {
    expect broken_by(state => state.processes.put(1, changed), "helper")
      .contains("keeps its parent")
  }

  caller = each("developer", "tool", "")
  expect broken_by(state => state.processes.put(1, moved), caller).contains("only the helper")
  expect broken_by(state => state.is_locked = true, caller).contains("only the helper")
}

test "no change stores a program of over 1,000 bytes" {
  size = each(1000, 1001)
  broken = broken_by(state => {
    state.last_serial = 2
    state.processes.put(2, Process { ..shell, serial: 2, program: "p".repeat(size) })
  }, "helper")

  expect if size == 1000 { broken == "" } else { broken.contains("at most 1,000 bytes") }
}

test "a lock can't be got round" {
  expect broken_by(state => state.is_locked = true, "helper").contains("outlasts a lock")
  expect broken_by(state => {
    state.is_locked = true
    state.approvals.clear()
    state.approvals.put((1, "dev"), approval)
  }, "helper").contains("while the screen is locked")
}

test "a silence can't be got round" {
  for later in [2, 3] {
    expect broken_by(state => state.spell_mark.put(0, Spell { number: later }), each("tool", ""))
      .contains("outlasts a silence")
  }

  number = each(2, 3)
  broken = broken_by(state => {
    state.spell_mark.put(0, Spell { number })
    state.approvals.clear()
    state.approvals.put((1, "globex"), approval)
  })

  expect if number == 2 { broken.contains("in a silence") } else { broken == "" }
}

test "a production approval can't be kept by changing its profile" {
  ordinary = Profile { ..production("acme"), is_production: false }
  expect broken_by(state => state.profiles.put("acme", ordinary)).contains("its profile is changed")
  expect broken_by(state => {
    state.profiles.put("acme", ordinary)
    state.is_locked = true
  }, "helper").contains("its profile is changed")

  expect broken_by(state => {
    state.folders.clear()
    state.profiles.remove("acme")
  }).contains("its profile is changed or removed")

  expect broken_by(state => {
    state.approvals.clear()
    state.profiles.put("acme", ordinary)
  }) == ""
}

test "an approval from before a restart is neither kept nor renewed" {
  expect broken_by(state => state.clock_mark.put(0, reading), "", is_first: true)
    .contains("outlasts a restart")
  expect broken_by(
    state => state.approvals.put((1, "acme"), renewed(1m)),
    "tool",
    1m,
    is_first: true,
  ).contains("outlasts a restart")
}

test "only the developer gives an approval" {
  caller = each("helper", "tool", "")
  expect broken_by(state => state.approvals.put((1, "globex"), approval), caller)
    .contains("only the developer")
}

// The approval as a loan at this time would leave it.
fn renewed(at: Duration) -> Approval {
  Approval { ..approval, used_at: Moment.epoch() + at, ends_at: Moment.epoch() + at + 15m }
}

fn broken_by_saving(saved: Approval, caller: Str, at: Duration) -> Text {
  broken_by(state => state.approvals.put((1, "acme"), saved), caller, at)
}

test "a renewal changes nothing but the times" {
  fair = renewed(1m)
  expect broken_by_saving(fair, "tool", 1m) == ""
  changed = each(
    Approval { ..fair, is_inheritable: true },
    Approval { ..fair, holder: 2 },
    Approval { ..fair, reason: "another" },
    Approval { ..fair, request: "another" },
    Approval { ..fair, approved_at: fair.used_at },
    Approval { ..fair, approved_in: paths.normalize("/acme") },
  )

  expect broken_by_saving(changed, each("tool", "helper"), 1m).contains("sets its terms")
}

test "only a tool renews an approval, and not one that has ended" {
  expect broken_by_saving(renewed(15m - 1ms), "tool", 15m - 1ms) == ""
  for caller in ["developer", "helper", ""] {
    expect broken_by_saving(renewed(1m), caller, 1m).contains("only a tool renews")
  }

  for at in [15m, -1ms] {
    expect broken_by_saving(renewed(at), "tool", at).contains("only before it ends")
  }
}

test "the developer can approve again after the end" {
  again = Approval { ..renewed(1h), approved_at: Moment.epoch() + 1h, is_inheritable: true }
  expect broken_by_saving(again, "developer", 1h) == ""
}

test "nobody sets an end but by the profile's idle time" {
  (caller, fair) = each(
    ("tool", renewed(1m)),
    ("developer", Approval { ..renewed(1m), approved_at: Moment.epoch() + 1m }),
  )
  for wrong in [
    Approval { ..fair, ends_at: fair.ends_at + 1ms },
    Approval { ..fair, ends_at: fair.ends_at - 1ms },
    Approval { ..fair, used_at: fair.used_at + 1h, ends_at: fair.ends_at + 1h },
  ] {
    expect broken_by_saving(wrong, caller, 1m).contains("one idle time")
  }

  expect broken_by(state => state.approvals.put((1, "nobody"), approval)).contains("one idle time")
}

test "an approval can't wait for a process that's yet to start" {
  expect broken_by(state => state.approvals.put((2, "acme"), approval)).contains("running process")
  expect broken_by_saving(Approval { ..approval, holder: 2 }, "developer", 0s)
    .contains("running process")
}

fn waiting() -> ApprovalRequest {
  folder = paths.normalize("/globex") else panic("it's absolute")
  ApprovalRequest {
    id: "first",
    position: 0,
    terminal: 1,
    count: 1,
    latest: RefusedLoan { pid: 1, started: 1, program: "zsh", folder, credential: "aws" },
    is_denied: false,
    opened_at: Moment.epoch(),
    ends_at: Moment.epoch() + 5m,
  }
}

test "a request outlasts neither its terminal nor its profile's terms" {
  expect broken_by(state => {
    state.approvals.clear()
    state.processes.remove(1)
  }, "helper", request: waiting()).contains("ends with its terminal")

  ordinary = Profile { ..production("globex"), is_production: false }
  expect broken_by(state => state.profiles.put("globex", ordinary), request: waiting())
    .contains("its profile's terms")
}

test "a request is opened by a tool, for a running process" {
  expect broken_by(state => state.requests.put((1, "globex"), waiting()), "tool") == ""
  (pid, caller) = each((2, "tool"), (1, "developer"), (1, "helper"))
  expect broken_by(state => state.requests.put((Pid(pid), "globex"), waiting()), caller)
    .contains("keeps its terminal")
}

fn broken_by_editing(
  was: ApprovalRequest,
  saved: ApprovalRequest,
  caller: Str,
  at: Duration,
) -> Text {
  broken_by(state => state.requests.put((1, "globex"), saved), caller, at, request: was)
}

test "only a waiting request is joined or denied, and that gives it five minutes" {
  joined = ApprovalRequest { ..waiting(), count: 2, ends_at: Moment.epoch() + 6m }
  denied = ApprovalRequest { ..waiting(), is_denied: true, ends_at: joined.ends_at }
  (fair, caller, other) = each((joined, "tool", "developer"), (denied, "developer", "tool"))
  expect broken_by_editing(waiting(), fair, caller, 1m) == ""
  expect broken_by_editing(waiting(), fair, other, 1m).contains("five minutes")
  expect broken_by_editing(waiting(), fair, caller, 2m).contains("five minutes")

  for was in [
    ApprovalRequest { ..waiting(), is_denied: true },
    ApprovalRequest { ..waiting(), ends_at: Moment.epoch() + 1m },
    ApprovalRequest { ..waiting(), terminal: 0 },
    ApprovalRequest { ..waiting(), id: "another" },
  ] {
    expect broken_by_editing(was, fair, caller, 1m).contains("only a waiting one")
  }
}

test "an approval gives only what its request showed, and ends it" {
  given = Approval { ..approval, is_inheritable: true, request: "first" }
  for (request, profile, is_fair) in [
    (waiting(), "globex", true),
    (waiting(), "acme", false),
    (ApprovalRequest { ..waiting(), id: "another" }, "globex", false),
    (ApprovalRequest { ..waiting(), terminal: 0 }, "globex", false),
    (ApprovalRequest { ..waiting(), ends_at: Moment.epoch() }, "globex", false),
  ] {
    broken = broken_by(state => {
      state.requests.clear()
      state.approvals.put((1, profile), given)
    }, request: request)

    expect if is_fair { broken == "" } else { broken.contains("what its request showed") }
  }

  expect broken_by(state => state.approvals.put((1, "globex"), given), request: waiting())
    .contains("ends its holder's request")
}

fn revoke_as(edit state: State, kept: Approval) {
  state.approvals.remove((1, "acme"))
  state.revoked.put((1, "acme"), Frozen.of(kept))
}

test "only an approval that the developer revokes is set aside, and just as it was" {
  expect broken_by(state => revoke_as(edit state, approval)) == ""
  for broken in [
    broken_by(state => revoke_as(edit state, approval), each("tool", "helper", "")),
    broken_by(state => revoke_as(edit state, Approval { ..approval, is_inheritable: true })),
    broken_by(state => revoke_as(edit state, renewed(1m))),
    broken_by(state => state.revoked.put((1, "acme"), Frozen.of(approval))),
    broken_by(state => state.revoked.put((1, "globex"), Frozen.of(approval))),
  ] {
    expect broken.contains("only what the developer revokes")
  }

  expect broken_by(state => revoke_as(edit state, approval), is_first: true)
    .contains("from before a restart")
}

// The change also ends the approvals that aren't revoked, so it can break no rule about those.
fn broken_while_revoked(change: fn(edit State)) -> Text {
  broken_by(state => {
    state.approvals.clear()
    change(edit state)
  }, "helper", revoked: approval)
}

test "a revoked approval outlasts nothing that would have ended it" {
  expect broken_while_revoked(_ => {}) == ""
  expect broken_while_revoked(state => state.processes.remove(1)).contains("with its holder")
  expect broken_while_revoked(state => {
    state.last_serial = 2
    state.processes.put(1, Process { ..shell, serial: 2 })
  }).contains("with its holder")

  ordinary = Profile { ..production("globex"), is_production: false }
  expect broken_while_revoked(state => state.profiles.put("globex", ordinary))
    .contains("its profile's terms")
  expect broken_while_revoked(state => state.is_locked = true).contains("a lock or a silence")
  expect broken_while_revoked(state => state.spell_mark.put(0, Spell { number: each(2, 3) }))
    .contains("a lock or a silence")
}

fn broken_by_restoring(saved: Approval, caller: Str = "developer", at: Duration = 1m) -> Text {
  broken_by(state => {
    state.revoked.clear()
    state.approvals.put((1, "globex"), saved)
  }, caller, at, revoked: approval)
}

test "only the developer restores an approval, once, as it was and before its end" {
  expect broken_by_restoring(approval, at: each(1m, 15m - 1ms)) == ""
  for broken in [
    broken_by_restoring(approval, each("tool", "helper", "")),
    broken_by_restoring(approval, at: each(15m, -1ms)),
    broken_by_restoring(Approval { ..approval, is_inheritable: true }),
    broken_by_restoring(renewed(1m)),
    broken_by(state => state.approvals.put((1, "globex"), approval), at: 1m),
    broken_by(state => state.approvals.put((1, "globex"), approval), at: 1m, revoked: approval),
  ] {
    expect broken.contains("only the developer gives")
  }
}

test "an inheritable approval that's restored ends its holder's request" {
  inheritable = Approval { ..approval, is_inheritable: true, request: "earlier" }
  expect broken_by(
    state => {
      state.revoked.clear()
      state.approvals.put((1, "globex"), inheritable)
    },
    at: 1m,
    request: waiting(),
    revoked: inheritable,
  ).contains("ends its holder's request")
}
