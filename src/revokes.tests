import json
import tasks
import time
import server/scenarios { DiskFault, Reply, move_clock, power_loss, set_disk_fault, start, wait }
import ./approvals { NewApproval }
import ./scene {
  answer, approve, approve_request, approved, ask, borrow, client, deny_request, developer, exits,
  id, lines_of, lock_on_full_disk, lock_screen, moves, pass, put_profile, report, shown, starts,
  undo_revoke, unlock_screen, with_clients, with_disk,
}

with scenarios

// Terminal 40 is approved for both of Acme's profiles, and terminal 50 for acme-dev.
fn with_two_approved_terminals(play: fn()) {
  with_clients(() => {
    report([
      starts(id(40), terminal: true),
      starts(id(50), terminal: true),
      starts(id(41), id(40)),
      starts(id(44), id(40), "/work/acme/prod"),
    ])

    new = NewApproval { process: id(40), profile: "acme-dev", inheritable: true, reason: "deploy" }
    expect developer().post("/approvals", json.encode(new)).status() == 201
    expect approve(id(40), "acme-prod").status() == 201
    expect approve(id(50), "acme-dev").status() == 201
    play()
  })
}

const all_three: List<Text> = ["40 acme-dev", "40 acme-prod", "50 acme-dev"]
const only_dev: List<Text> = ["40 acme-dev", "50 acme-dev"]

fn revoke_one(pid: Pid, profile: Str) {
  expect developer().delete("/approvals/{pid}/{profile}").status() == 204
}

fn revoke_every() { expect developer().delete("/approvals").status() == 204 }

// Returns each approval that an undo restored, as its holder's number and its profile.
fn restored(reply: Reply) -> List<Text> {
  expect reply.status() == 200
  lines_of(reply, "restored", ["origin.process.pid", "profile"])
}

fn moment(reply: Reply, field: Str) -> Moment {
  time.parse(reply.text_at(field)) else panic("it's a time")
}

test "an undo puts an approval back as it was, and it's then like any other" {
  with_two_approved_terminals(() => {
    before = developer().get("/status")
    given_at = moment(before, "approvals.0.origin.at")
    pass(100s)
    revoke_one(40, "acme-dev")
    pass(100s)

    undone = undo_revoke()
    expect restored(undone) == ["40 acme-dev"]
    expect undone.json_at("restored.0") == before.json_at("approvals.0")
    expect undone.json_at("restored.0.inheritable") == "true"
    expect undone.text_at("restored.0.origin.reason") == "deploy"
    expect moment(undone, "restored.0.ends_at") == given_at + 900s
    expect developer().get("/status").body == before.body

    pass(100s)
    expect answer(borrow(41)) == "200 acme-dev secret"
    expect (moment(developer().get("/status"), "approvals.0.ends_at") - given_at).seconds() == 1200
    expect answer(undo_revoke()) == "404 nothing_to_undo"
  })
}

test "an undo restores all that was revoked, and ends the requests that came of it" {
  with_two_approved_terminals(() => {
    for _ in 0..2 { revoke_every() }
    expect approved() == []
    for pid in [41, 44, 50] { expect answer(borrow(Pid(pid))) == "403 approval_needed" }

    undone = undo_revoke()
    expect restored(undone) == all_three and undone.json_at("restored") == shown("approvals")
    expect developer().get("/requests").json_at("items") == "[]"
    expect answer(borrow(41)) == "200 acme-dev secret"
      and answer(borrow(50)) == "200 acme-dev secret"
    expect answer(borrow(44)) == "200 acme-prod secret"
  })
}

test "only the latest revoke that removed something is undone" {
  with_two_approved_terminals(() => {
    revoke_one(40, "acme-dev")
    revoke_one(50, "acme-dev")
    expect developer().delete("/approvals/50/acme-prod").status() == 404
    expect restored(undo_revoke()) == ["50 acme-dev"]
    expect answer(undo_revoke()) == "404 nothing_to_undo"
    expect answer(borrow(41)) == "403 approval_needed"
  })
}

test "a newer approval stays, and the older doesn't come back" {
  with_two_approved_terminals(() => {
    revoke_every()
    expect approve(id(50), "acme-dev", inheritable: false).status() == 201
    expect restored(undo_revoke()) == ["40 acme-dev", "40 acme-prod"]
    expect approved() == all_three and shown("approvals.2.inheritable") == "false"

    revoke_one(50, "acme-dev")
    expect approve(id(50), "acme-dev").status() == 201
    expect restored(undo_revoke()) == [] and shown("approvals.2.inheritable") == "true"
    expect answer(undo_revoke()) == "404 nothing_to_undo"
  })
}

test "an undo needs a revoke, the developer's token and an unlocked screen" {
  with_two_approved_terminals(() => {
    expect answer(undo_revoke()) == "404 nothing_to_undo"
    revoke_one(40, "acme-dev")
    for caller in ["tool", "helper"] {
      expect answer(client(caller).post("/approvals/undo", "")) == "403 forbidden"
    }

    lock_screen()
    expect answer(undo_revoke()) == "409 screen_locked" and approved() == ["50 acme-dev"]
    unlock_screen()
    expect restored(undo_revoke()) == ["40 acme-dev"]
    expect answer(borrow(41)) == "200 acme-dev secret"

    lock_screen()
    expect answer(undo_revoke()) == "409 screen_locked"
  })
}

// Approves acme-dev for this many new processes, from 1000 on.
fn approve_others(count: Size) {
  report(List.filled_by(count, i => starts(id(Pid(1000 + i)))))
  for i in 0..count {
    expect approve(id(Pid(1000 + i)), "acme-dev").status() == 201
  }
}

test "an undo that would leave over 1,000 approvals is refused, and can be tried again" {
  set_time_limit(120s)
  with_two_approved_terminals(() => {
    revoke_one(40, "acme-dev")
    approve_others(998)
    before = developer().get("/status")
    expect before.int_at("approvals.size") == 1000
    expect answer(undo_revoke()) == "409 too_many"
    expect developer().get("/status").body == before.body

    report([exits(id(1000))])
    expect restored(undo_revoke()) == ["40 acme-dev"]
  })
}

test "only the approvals that would come back count towards the limit" {
  set_time_limit(120s)
  with_two_approved_terminals(() => {
    revoke_every()
    approve_others(998)
    expect answer(undo_revoke()) == "409 too_many"
    report([exits(id(50))])
    expect approve(id(40), "acme-prod").status() == 201
    expect restored(undo_revoke()) == ["40 acme-dev"] and shown("approvals.size") == "1000"
  })
}

test "a revoked approval ends with its process, or its profile's terms, and no other does" {
  with_two_approved_terminals(() => {
    revoke_every()
    left = match each("exit", "reuse", "reset", "ordinary", "idle time", "removal", "no change") {
      "exit" => {
        report([exits(id(40))])
        all_three[2..]
      }
      "reuse" => {
        report([starts(id(40), terminal: true), starts(id(41), id(40))])
        all_three[2..]
      }
      "reset" => {
        expect client("helper").delete("/processes").status() == 204
        report([starts(id(40), terminal: true), starts(id(50), terminal: true)])
        all_three[3..]
      }
      "ordinary" => {
        for production in [false, true] { _ = put_profile("acme-prod", "acme", production) }
        only_dev[..]
      }
      "idle time" => {
        body = `{"client":"acme","production":true,"idle_seconds":1000}`
        _ = developer().put("/profiles/acme-prod", body)
        only_dev[..]
      }
      "removal" => {
        _ = developer().delete("/folders?folder=/work/acme/prod")
        _ = developer().delete("/profiles/acme-prod")
        _ = put_profile("acme-prod", "globex", production: true)
        only_dev[..]
      }
      else => {
        _ = put_profile("acme-prod", "acme", production: true)
        report([exits(id(40, started: 2)), moves(id(50), "/tmp")])
        all_three[..]
      }
    }

    expect restored(undo_revoke()) == left and approved() == left
  })
}

test "a revoked production approval ends at a lock, an unlock or a silence" {
  with_two_approved_terminals(() => {
    revoke_every()
    match each("lock", "unlock", "silent", "silence over") {
      "lock" => {
        lock_screen()
        unlock_screen()
      }
      "unlock" => unlock_screen()
      "silent" => wait(60s)
      else => {
        wait(60s)
        report([])
      }
    }

    expect restored(undo_revoke()) == only_dev
    report([])
    expect answer(borrow(44)) == "403 approval_needed"
      and answer(borrow(41)) == "200 acme-dev secret"
  })
}

test "a revoked approval goes idle at the end that it had" {
  with_two_approved_terminals(() => {
    pass(100s)
    expect answer(borrow(50)) == "200 acme-dev secret"
    revoke_every()
    is_late = each(false, true)
    move_clock(if is_late { 800s } else { 799s })
    expect restored(undo_revoke()) == if is_late { all_three[2..] } else { all_three[..] }
    move_clock(1s)
    expect approved() == ["50 acme-dev"] and answer(borrow(41)) == "403 approval_needed"
  })
}

test "nothing comes back after a restart, or from setting the clock back" {
  with_two_approved_terminals(() => {
    pass(10m)
    revoke_every()
    match each("restart", "crash", "step back", "idle, then a small step back") {
      "restart" => start([])
      "crash" => {
        power_loss()
        start([])
      }
      "step back" => move_clock(-2m)
      else => {
        pass(310s)
        move_clock(-40s)
      }
    }

    expect restored(undo_revoke()) == [] and answer(borrow(41)) == "403 approval_needed"
    expect answer(undo_revoke()) == "404 nothing_to_undo"
  })
}

test "revoking approvals that have only just ended doesn't count" {
  with_two_approved_terminals(() => {
    pass(100s)
    expect answer(borrow(50)) == "200 acme-dev secret"
    revoke_one(50, "acme-dev")
    move_clock(800s)
    revoke_every()
    expect restored(undo_revoke()) == ["50 acme-dev"]
  })
}

test "an approval that comes back keeps the request that it answered" {
  with_two_approved_terminals(() => {
    revoke_every()
    request = ask(id(41), "/work/acme").text_at("request")
    expect approve_request(request).status() == 201
    revoke_every()
    expect answer(borrow(41)) == "403 approval_needed"
    expect undo_revoke().text_at("restored.0.origin.request") == request
  })
}

test "an undo ends a request only for an inheritable approval that comes back" {
  with_two_approved_terminals(() => {
    report([starts(id(51), id(50)), starts(id(60), terminal: true), starts(id(61), id(60))])
    expect approve(id(50), "acme-dev", inheritable: false).status() == 201
    expect approve(id(60), "acme-dev").status() == 201
    revoke_every()
    for pid in [44, 51, 61] { expect answer(borrow(Pid(pid))) == "403 approval_needed" }
    expect deny_request(ask(id(41), "/work/acme").text_at("request")).status() == 204
    expect approve(id(60), "acme-dev", inheritable: false).status() == 201
    unlock_screen()

    expect restored(undo_revoke()) == only_dev
    requests = developer().get("/requests")
    expect requests.int_at("items.size") == 3
    for at, pid in [44, 51, 61] { expect requests.int_at("items.{at}.last.process.pid") == pid }
  })
}

test "revoking everything, or forgetting every process, ignores a query and a body" {
  (caller, path) = each(("developer", "/approvals"), ("helper", "/processes"))
  with_two_approved_terminals(() => {
    expect client(caller).call("DELETE", "{path}?pid=50", `{"pid":50}`).status() == 204
    expect approved() == []
  })
}

test "a repeat of a revoke or an undo, under its key, changes nothing" {
  with_two_approved_terminals(() => {
    revoker = developer().with_header("idempotency-key", "revoke")
    undoer = developer().with_header("idempotency-key", "undo")
    expect revoker.delete("/approvals").status() == 204
    expect restored(undoer.post("/approvals/undo", "")) == all_three
    revoke_one(50, "acme-dev")

    expect revoker.delete("/approvals").status() == 204
    expect restored(undoer.post("/approvals/undo", "")) == all_three
    expect approved() == all_three[..2] and restored(undo_revoke()) == ["50 acme-dev"]
  })
}

test "a revoke or an undo that isn't saved leaves the latest revoke to be undone" {
  (fault, status) = each((DiskFault.full, 507), (DiskFault.error, 503))
  with_two_approved_terminals(() => {
    revoke_one(40, "acme-dev")
    expect answer(borrow(41)) == "403 approval_needed"
    with_disk(fault, () => {
      reply = if each(true, false) { undo_revoke() } else { developer().delete("/approvals") }
      expect reply.status() == status
    })

    expect approved() == all_three[1..] and shown("waiting") == "1"
    expect restored(undo_revoke()) == ["40 acme-dev"] and shown("waiting") == "0"
  })
}

test "a lock that couldn't be saved refuses an undo, and has ended production" {
  with_two_approved_terminals(() => {
    is_all = each(true, false)
    revoke_one(50, "acme-dev")
    if is_all { revoke_every() } else { revoke_one(40, "acme-dev") }
    lock_on_full_disk()
    expect answer(undo_revoke()) == "409 screen_locked"

    revoke_every()  // The lock has left nothing for it to remove.
    unlock_screen()
    expect restored(undo_revoke()) == ["40 acme-dev"]
  })
}

test "revoking an approval that an unsaved lock has ended gets 404, and doesn't count" {
  with_two_approved_terminals(() => {
    revoke_one(40, "acme-dev")
    lock_on_full_disk()
    expect answer(developer().delete("/approvals/40/acme-prod")) == "404 not_found"
    unlock_screen()
    expect restored(undo_revoke()) == ["40 acme-dev"]
    expect answer(borrow(40)) == "200 acme-dev secret"
      and answer(borrow(44)) == "403 approval_needed"
  })
}

test "revoking an approval that an unsaved lock has only paused counts" {
  with_two_approved_terminals(() => {
    lock_on_full_disk()
    revoke_one(40, "acme-dev")
    unlock_screen()
    expect answer(borrow(40)) == "403 approval_needed"
    expect restored(undo_revoke()) == ["40 acme-dev"]
  })
}

// A revoke that gets 507 is tried in other ways, and the disk may recover in time for any of them.
fn revoke_until_disk_recovers(path: Str) -> Reply {
  full_for = 1ms * each(0..6)
  (reply, _) = tasks.all(
    () => developer().with_header("idempotency-key", "k").delete(path),
    () => {
      _ = tasks.sleep(full_for)
      set_disk_fault(:ok)
    },
  )

  reply
}

test "a revoke that removes nothing from the status leaves the undo, whenever the disk recovers" {
  set_time_limit(120s)
  path = each("/approvals", "/approvals/40/acme-prod")
  is_lock = each(true, false)
  with_two_approved_terminals(() => {
    revoke_one(50, "acme-dev")
    revoke_one(40, "acme-dev")
    set_disk_fault(:full)
    if is_lock { _ = client("helper").post("/screen/lock", "") } else { wait(60s) }
    expect approved() == []

    _ = revoke_until_disk_recovers(path)
    unlock_screen()
    expect restored(undo_revoke()) == ["40 acme-dev"]
  })
}

test "a revoke that gets 204 has revoked everything, whenever the disk recovers" {
  with_two_approved_terminals(() => {
    set_disk_fault(:full, optional: true)
    status = revoke_until_disk_recovers("/approvals").status()
    expect (status, approved()) == if status == 204 { (204, []) } else { (507, all_three) }
  })
}

test "a silence ends a revoked production approval, even while the disk fails" {
  with_two_approved_terminals(() => {
    revoke_every()
    wait(50s)
    with_disk(each(DiskFault.full, :error), optional: true, recovery: 0s, () => {
      wait(20s)
      expect answer(borrow(44)) == "403 approval_needed"
    })

    report([])
    expect restored(undo_revoke()) == only_dev
  })
}

test "of two undos at the same time, one restores everything" {
  with_two_approved_terminals(() => {
    revoke_every()
    (first, second, loan) = simulate(
      only: [],
      () => tasks.all(() => undo_revoke(), () => undo_revoke(), () => answer(borrow(41))),
    )

    (won, lost) = if first.status() == 200 { (first, second) } else { (second, first) }
    expect restored(won) == all_three and answer(lost) == "404 nothing_to_undo"
    expect loan is "200 acme-dev secret" | "403 approval_needed"
    expect approved() == all_three and shown("waiting") == "0"
  })
}

test "an undo that races with what ends an approval doesn't keep it" {
  change = each("reuse", "terms", "lock")
  with_two_approved_terminals(() => {
    revoke_one(40, "acme-prod")
    (undone, _) = simulate(
      only: [],
      () => tasks.all(
        () => undo_revoke(),
        () => match change {
          "reuse" => report([starts(id(40), terminal: true)])
          "terms" => expect put_profile("acme-prod", "acme", production: false).status() == 200
          else => lock_screen()
        },
      ),
    )

    if undone.status() != 200 {
      expect change == "lock" and answer(undone) == "409 screen_locked"
      unlock_screen()
      expect restored(undo_revoke()) == []
    }

    expect approved() == if change == "reuse" { all_three[2..] } else { only_dev[..] }
  })
}

// The approvals are saved and the revoked ones aren't, so they mustn't come apart.
test "whatever fails during a revoke or an undo, it's done whole or not at all" {
  set_time_limit(120s)
  is_undo = each(true, false)
  with_two_approved_terminals(() => {
    revoke_one(40, "acme-prod")
    revoke_one(50, "acme-dev")
    since = scenarios.checkpoint()
    reply = simulate(() => if is_undo { undo_revoke() } else { developer().delete("/approvals") })

    wait(10s)
    left = approved()
    again = undo_revoke()
    if since.output().contains("ready") {
      expect left == [] and approved() == []
    } else if left == ["40 acme-dev"] {
      expect reply.end is not :status(200 | 204) and restored(again) == ["50 acme-dev"]
    } else if is_undo {
      expect left == only_dev and answer(again) == "404 nothing_to_undo"
    } else {
      expect left == [] and restored(again) == ["40 acme-dev"]
    }
  })
}
