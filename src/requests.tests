import tasks
import server/scenarios { DiskFault, move_clock, set_disk_fault, start, wait }
import ./scene {
  add_folder, answer, approve_request, approved, ask, borrow, client, deny_request, developer,
  exits, id, lines_of, lock_screen, moves, pass, put_credential, put_profile, report, shown, starts,
  unlock_screen, with_clients, with_disk,
}

with scenarios

// tmux has two terminals, 40 and 50, and nothing is approved.
fn with_tmux(play: fn()) {
  with_clients(() => {
    _ = put_credential("acme-dev", "db", "acme-dev db secret")
    report([
      starts(id(30), program: "tmux"),
      starts(id(40), id(30), terminal: true),
      starts(id(50), id(30), terminal: true),
      starts(id(41), id(40), program: "make"),
      starts(id(42), id(41), program: "aws"),
      starts(id(43), id(40), program: "psql"),
      starts(id(44), id(40), "/work/acme/prod", program: "deploy"),
      starts(id(51), id(50), program: "aws"),
    ])

    play()
  })
}

// Asks for a loan that has no approval, and returns its request's id.
fn request_by(pid: Pid, credential: Str = "aws") -> Text {
  refusal = borrow(pid, credential)
  expect answer(refusal) == "403 approval_needed"
  refusal.text_at("request")
}

// Returns each request's terminal, profile and count.
fn listed() -> List<Text> {
  lines_of(developer().get("/requests"), "items", ["terminal.process.pid", "profile", "count"])
}

test "a request shows who asked for what, even after the tools have exited" {
  with_tmux(() => {
    request = request_by(42)
    wait(10s)
    expect ask(id(43), "/work//acme/.", "db").text_at("request") == request
    report([exits(id(42)), exits(id(43))])

    expect listed() == ["40 acme-dev 2"] and shown("waiting") == "1"
    list = developer().get("/requests")
    expect list.text_at("items.0.id") == request
    expect list.text_at("items.0.client") == "acme"
    expect list.json_at("items.0.production") == "false"
    expect list.json_at("items.0.denied") == "false"
    expect list.json_at("items.0.count") == "2"
    expect list.json_at("items.0.terminal") == `{"process":{"pid":40,"started":1},"program":"zsh"}`
    expect list.json_at("items.0.last")
      == `{"process":{"pid":43,"started":1},"program":"psql","folder":"/work/acme/","credential":"db"}`
    expect list.text_at("items.0.opened_at").starts_with("2027-03-01T09:00:00")
    expect list.text_at("items.0.ends_at").starts_with("2027-03-01T09:05:10")
  })
}

test "approving a request gives its terminal an inheritable approval, once" {
  with_tmux(() => {
    request = request_by(42)
    _ = request_by(43, "db")
    report([exits(id(42)), exits(id(43))])
    given = approve_request(request, `{"reason":"deploy"}`)
    expect given.status() == 201 and given.body == shown("approvals.0")
    expect given.text_at("profile") == "acme-dev" and given.json_at("inheritable") == "true"
    expect given.json_at("origin.process") == `{"pid":40,"started":1}`
    expect given.text_at("origin.reason") == "deploy" and given.text_at("origin.request") == request

    expect listed() == [] and answer(approve_request(request)) == "404 unknown_request"
    loan = borrow(41)
    expect answer(loan) == "200 acme-dev secret"
    expect loan.text_at("approval.origin.request") == request
    expect request_by(51) != request
  })
}

test "a request that's refused at a lock or in a silence stays as it was" {
  with_tmux(() => {
    request = request_by(44)
    before = developer().get("/requests").body
    lock_screen()
    expect answer(approve_request(request)) == "409 screen_locked"
    expect answer(borrow(44)) == "409 screen_locked"
    unlock_screen()
    wait(60s)
    expect answer(approve_request(request)) == "409 helper_silent"
    expect developer().get("/requests").body == before

    report([])
    expect approve_request(request).status() == 201
    expect answer(borrow(44)) == "200 acme-prod secret"
    lock_screen()
    unlock_screen()
    expect answer(approve_request(request)) == "404 unknown_request"
    expect request_by(44) != request
  })
}

test "only a lock comes before an unknown request, even one that couldn't be saved" {
  with_tmux(() => {
    request = request_by(44)
    wait(1m)
    body = each("\{}", `{"reason":"` + "r".repeat(1001) + `"}`, `{"profile":"globex-dev"}`)
    expect answer(approve_request("no.such.id", body)) == "404 unknown_request"
    expect approve_request(request, body).status() == if body == "\{}" { 409 } else { 400 }

    if each(true, false) { set_disk_fault(:full) }
    _ = client("helper").post("/screen/lock", "")
    for it in ["no.such.id", request] {
      expect answer(approve_request(it, body)) == "409 screen_locked"
    }

    expect listed() == ["40 acme-prod 1"] and approved() == []
  })
}

test "a denial stands for five minutes, and stops no loan that has an approval" {
  with_tmux(() => {
    request = request_by(42)
    for _ in 0..2 {
      pass(100s)
      expect deny_request(request).status() == 204
    }

    before = developer().get("/requests")
    _ = scene.approve(id(43), "acme-dev", inheritable: false)
    pass(199s)
    expect answer(borrow(43)) == "200 acme-dev secret"
    refusal = borrow(42, each("aws", "db"))
    expect answer(refusal) == "403 denied"
    expect refusal.text_at("request") == request and refusal.text_at("profile") == "acme-dev"

    expect developer().get("/requests").body == before.body
    expect listed() == ["40 acme-dev 1"] and shown("waiting") == "0"
    expect before.json_at("items.0.denied") == "true"
    expect before.text_at("items.0.ends_at").starts_with("2027-03-01T09:06:40")

    pass(1s)
    next = request_by(42)
    expect next != request
    expect deny_request(next).status() == 204 and approve_request(next).status() == 201
    expect answer(borrow(42)) == "200 acme-dev secret"
  })
}

test "a request is denied even at a lock, in a silence or on a full disk, and no other is" {
  with_tmux(() => {
    request = request_by(44)
    is_locked = each(true, false)
    if is_locked { lock_screen() }
    wait(1m)
    with_disk(:full, optional: true, recovery: 0s, () => {
      expect deny_request(request).status() == 204
      expect answer(borrow(44)) == if is_locked { "409 screen_locked" } else { "403 denied" }
    })

    unlock_screen()
    expect answer(borrow(44)) == "403 denied"
    expect answer(borrow(44, "nope")) == "404 unknown_credential"
    expect request_by(42) != request and shown("waiting") == "1"
  })
}

test "each terminal has one request for each profile, in the order they were opened" {
  with_tmux(() => {
    for pid in [51, 44, 42, 51] { _ = request_by(Pid(pid)) }
    expect listed() == ["50 acme-dev 2", "40 acme-prod 1", "40 acme-dev 1"]
    expect developer().get("/requests").json_at("items.1.production") == "true"

    report([exits(id(50))])
    _ = request_by(30)
    expect listed() == ["40 acme-prod 1", "40 acme-dev 1", "30 acme-dev 1"]
  })
}

test "no other refusal opens or changes a request" {
  with_tmux(() => {
    _ = request_by(42)
    before = developer().get("/requests").body
    report([starts(id(45), id(40), "/tmp"), starts(id(46), id(40), "/work/ACME")])
    var refusals: List<scenarios.Reply> = [
      borrow(42, "nope"),
      borrow(51, "nope"),
      borrow(99),
      borrow(45),
      ask(id(45), "/tmp"),
      ask(id(46), "/work/ACME"),
    ]

    lock_screen()
    refusals.append([borrow(42), borrow(51)])
    expect refusals.all(refusal => refusal.status() > 403 and not refusal.contains(`"request"`))
    expect developer().get("/requests").body == before
  })
}

test "a process's terminal is itself if it's marked, else its nearest marked ancestor, else itself" {
  with_tmux(() => {
    report([exits(id(41)), starts(id(45), id(40), terminal: true), starts(id(46), id(45))])
    for pid in [42, 46, 40, 30, 45] { _ = request_by(Pid(pid)) }
    expect listed() == ["42 acme-dev 1", "45 acme-dev 2", "40 acme-dev 1", "30 acme-dev 1"]
  })
}

test "a request ends for good with its terminal, its profile's terms, the service or its time" {
  with_tmux(() => {
    first = request_by(42)
    if each(false, true) { expect deny_request(first).status() == 204 }
    match each("reuse", "exit", "reset", "production", "idle time", "removal", "time", "restart") {
      "reuse" => report([starts(id(40), id(30), terminal: true)])
      "exit" => report([exits(id(40))])
      "reset" => expect client("helper").delete("/processes").status() == 204
      "production" => _ = put_profile("acme-dev", "acme", production: true)
      "idle time" => {
        body = `{"client":"acme","production":false,"idle_seconds":60}`
        _ = developer().put("/profiles/acme-dev", body)
      }
      "removal" => {
        _ = developer().delete("/folders?folder=/work/acme")
        _ = developer().delete("/profiles/acme-dev")
      }
      "time" => pass(300s)
      else => start([])
    }

    expect listed() == [] and shown("waiting") == "0"
    expect answer(approve_request(first)) == "404 unknown_request" and approved() == []
    expect answer(deny_request(first)) == "404 unknown_request"

    _ = put_profile("acme-dev", "acme")
    _ = add_folder("/work/acme", "acme-dev")
    _ = put_credential("acme-dev", "aws", "acme-dev secret")
    if developer().get("/processes").int_at("items.size") == 0 { report([starts(id(42))]) }
    expect listed() == [] and request_by(42) != first
  })
}

test "a request outlasts changes to other processes, profiles and folders" {
  with_tmux(() => {
    request = request_by(42)
    report([moves(id(40), "/work/globex"), exits(id(30)), exits(id(40, started: 2))])
    _ = put_profile("acme-dev", "acme")
    _ = put_profile("acme-prod", "acme", production: false)
    _ = add_folder("/work/acme", "acme-prod")
    _ = request_by(42)
    expect listed() == ["40 acme-dev 1", "40 acme-prod 1"]
    expect approve_request(request).status() == 201 and approved() == ["40 acme-dev"]
  })
}

test "an approval ends a request only if it's inheritable, and for that terminal and profile" {
  with_tmux(() => {
    for pid in [42, 44, 51, 42] { _ = request_by(Pid(pid)) }
    all_three: List<Text> = ["40 acme-dev 2", "40 acme-prod 1", "50 acme-dev 1"]
    expect listed() == all_three
    expect answer(borrow(51, "nope")) == "404 unknown_credential" and listed() == all_three

    expect scene.approve(id(40), "acme-dev", inheritable: false).status() == 201
    for pid in [30, 41] {
      expect scene.approve(id(Pid(pid)), "acme-dev").status() == 201
    }

    expect listed() == all_three

    expect scene.approve(id(40), "acme-dev").json_at("origin.request") == "null"
    expect listed() == ["40 acme-prod 1", "50 acme-dev 1"]
  })
}

test "a lock, a silence or revoking approvals ends no request" {
  with_tmux(() => {
    request = request_by(44)
    _ = scene.approve(id(40), "acme-prod", inheritable: false)
    expect developer().delete(each("/approvals", "/approvals/40/acme-prod")).status() == 204
    lock_screen()
    expect listed() == ["40 acme-prod 1"] and shown("waiting") == "1"
    unlock_screen()
    wait(2m)
    expect request_by(44) == request
  })
}

test "each loan that joins a request puts its end off" {
  with_tmux(() => {
    request = request_by(42)
    for _ in 0..2 {
      pass(299s)
      expect request_by(43) == request
    }

    pass(299s)
    expect answer(borrow(42, "nope")) == "404 unknown_credential" and listed() == ["40 acme-dev 3"]
    pass(1s)
    expect listed() == [] and request_by(42) != request
  })
}

// These don't leave the job time to remove it.
test "a request is over as soon as the date passes its end, or goes back by over a minute" {
  with_tmux(() => {
    request = request_by(42)
    pass(2m)
    move_clock(each(3m, -61s, -1h))
    expect listed() == [] and shown("waiting") == "0"
    reply = if each(true, false) { approve_request(request) } else { deny_request(request) }
    expect answer(reply) == "404 unknown_request"
    expect request_by(42) != request
  })
}

test "a small step back ends no request, and revives none" {
  with_tmux(() => {
    request = request_by(42)
    move_clock(-40s)
    expect request_by(42) == request and listed() == ["40 acme-dev 2"]
    pass(5m + 42s)
    move_clock(-15s)
    expect listed() == [] and request_by(42) != request
  })
}

test "opening or joining a request needs no disk, and it outlasts an approval that isn't saved" {
  with_tmux(() => {
    (fault, status) = each((DiskFault.full, 507), (DiskFault.error, 503))
    request = with_disk(fault, () => {
      opened = request_by(42)
      expect request_by(43) == opened and listed() == ["40 acme-dev 2"]
      expect approve_request(opened).status() == status
      opened
    })

    expect listed() == ["40 acme-dev 2"] and approved() == []
    expect approve_request(request).status() == 201
  })
}

// Has 44 borrow, under an approval of its own, so that a silence begins while the loan is being
// saved. `then` is how the disk behaves for the changes after that one.
fn borrow_into_silence(then: DiskFault) -> scenarios.Reply {
  report([])
  expect scene.approve(id(44), "acme-prod", inheritable: false).status() == 201
  wait(59.7s)
  set_disk_fault(:slow(700ms))
  (reply, _) = tasks.all(
    () => borrow(44),
    () => {
      _ = tasks.sleep(100ms)
      set_disk_fault(then, optional: true)
    },
  )

  reply
}

test "a loan that's withheld for a silence opens a request, or hears of its denial" {
  with_tmux(() => {
    is_denied = each(false, true)
    if is_denied { _ = deny_request(request_by(44)) }
    refusal = borrow_into_silence(:ok)
    expect answer(refusal) == if is_denied { "403 denied" } else { "403 approval_needed" }
    expect listed() == ["40 acme-prod 1"]
    expect refusal.text_at("request") == developer().get("/requests").text_at("items.0.id")
  })
}

test "a withheld loan whose request can't be stored still gets approval_needed" {
  with_tmux(() => {
    refusal = borrow_into_silence(:full)
    expect answer(refusal) == "403 approval_needed" and not refusal.contains(`"request"`)
    expect listed() == []
  })
}

// Starts terminals 101 to 201, and has each but the last ask once. Returns the first one's request.
fn fill_the_list() -> Text {
  report(List.filled_by(101, i => starts(id(Pid(101 + i)), terminal: true)))
  requests = List.filled_by(100, i => request_by(Pid(101 + i)))
  expect Set.of(requests).size == 100
  requests[0]
}

fn gets_no_request(pid: Pid) -> Bool {
  refusal = borrow(pid)
  answer(refusal) == "403 approval_needed" and not refusal.contains(`"request"`)
}

test "at the limit, a request can be joined but not opened" {
  with_tmux(() => {
    first = fill_the_list()
    expect gets_no_request(201)
    expect request_by(101) == first
    expect listed().size == 100 and listed()[0] == "101 acme-dev 2"

    expect deny_request(first).status() == 204
    expect gets_no_request(201) and shown("waiting") == "99"
    expect approve_request(first).status() == 201
    expect request_by(201) != first
  })
}

test "tools that ask at the same time share one request" {
  with_tmux(() => {
    (first, second, other) = simulate(
      only: [],
      () => tasks.all(() => request_by(42), () => request_by(43, "db"), () => request_by(51)),
    )

    expect first == second and first != other
    expect listed().sorted() == ["40 acme-dev 2", "50 acme-dev 1"]
  })
}

test "a loan and a denial that race with an approval leave no request behind" {
  with_tmux(() => {
    request = request_by(42)
    (loan, given, denial) = simulate(
      only: [],
      () => tasks.all(
        () => borrow(42),
        () => approve_request(request),
        () => deny_request(request),
      ),
    )

    expect given.status() == 201 and denial.status() is 204 | 404
    expect answer(loan) == "200 acme-dev secret" or loan.text_at("request") == request
    expect listed() == [] and answer(borrow(42)) == "200 acme-dev secret"
  })
}

test "an approval that races with a change to what was shown doesn't outlast it" {
  change = each("reuse", "terms", "lock")
  with_tmux(() => {
    request = request_by(44)
    (given, _) = simulate(
      only: [],
      () => tasks.all(
        () => approve_request(request),
        () => match change {
          "reuse" => report([starts(id(40), id(30), terminal: true)])
          "terms" => expect put_profile("acme-prod", "acme", production: false).status() == 200
          else => lock_screen()
        },
      ),
    )

    if given.status() == 201 {
      expect given.json_at("production") == "true"
    } else {
      expect answer(given)
        == if change == "lock" { "409 screen_locked" } else { "404 unknown_request" }
    }

    expect approved() == []
  })
}

// The profile and the process are saved and the request isn't, so they mustn't come apart.
test "whatever fails during a change to what was shown, the request doesn't outlast it" {
  set_time_limit(120s)
  is_reuse = each(true, false)
  with_tmux(() => {
    request = request_by(42)
    event = starts(id(40), id(30), program: "bash", terminal: true)
    _ = simulate(() => if is_reuse {
      client("helper").post("/processes/events", json.object().put("events", [event]).finish())
    } else {
      put_profile("acme-dev", "acme", production: true)
    })

    wait(10s)
    report([])
    is_changed = developer().get("/processes").contains("bash")
      or developer().get("/profiles").json_at("items.0.production") == "true"
    is_listed = listed() == ["40 acme-dev 1"]
    expect not (is_changed and is_listed)
    expect approve_request(request).status() == if is_listed { 201 } else { 404 }
  })
}
