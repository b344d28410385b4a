import tasks
import server/scenarios {
  DiskFault, Reply, checkpoint, move_clock, power_loss, set_disk_fault, start,
}
import ./scene {
  answer, approve, approve_request, approved, ask, ask_for_dev, ask_for_production, client,
  client_as, deny_request, deploy, developer, id, lock_on_full_disk, lock_screen, outcome, report,
  run_in, shell, shown, starts, unlock_screen, with_clients, with_disk, with_shell_and_deploy,
}

with scenarios

// Shell 1 is approved for both of Acme's profiles, and has just borrowed from the production one.
fn with_production_in_use(play: fn()) {
  with_clients(() => {
    for profile in ["acme-dev", "acme-prod"] { _ = approve(id(1), profile) }
    expect run_in("/work/acme/prod") == "acme-prod secret"
    play()
  })
}

test "a lock ends production approvals, and pauses the others" {
  with_production_in_use(() => {
    lock_screen()
    for folder in ["/work/acme", "/work/acme/prod"] { expect run_in(folder) == "screen_locked" }
    expect approve(id(1), "acme-prod").text_at("error") == "screen_locked"
    expect approved() == ["1 acme-dev"]
    status = developer().get("/status")
    expect status.json_at("screen_locked") == "true"
    expect status.json_at("approvals.0.unlocked") == "false"

    unlock_screen()
    expect developer().get("/status").json_at("approvals.0.unlocked") == "true"
    expect run_in("/work/acme") == "acme-dev secret"
    expect run_in("/work/acme/prod") == "approval_needed"
    _ = approve(id(1), "acme-prod")
    expect run_in("/work/acme/prod") == "acme-prod secret"
  })
}

test "production approvals end even if the lock was never reported" {
  with_production_in_use(() => {
    unlock_screen()
    expect approved() == ["1 acme-dev"]
  })
}

test "a lock outlasts a power failure" {
  with_production_in_use(() => {
    lock_screen()
    power_loss()
    start([])
    expect run_in("/work/acme") == "screen_locked"
  })
}

test "a repeated lock counts, and a repeated unlock doesn't undo it" {
  with_production_in_use(() => {
    for action in ["lock", "unlock", "lock", "unlock"] {
      helper = client("helper").with_header("idempotency-key", action)
      expect helper.post("/screen/{action}", "").status() == 204
    }

    expect run_in("/work/acme") == "screen_locked"
  })
}

test "an approval that races with a lock doesn't outlast it" {
  with_clients(() => {
    _ = simulate(only: [], () => tasks.all(() => approve(id(1), "acme-prod"), () => lock_screen()))
    expect approved() == []
  })
}

test "whatever fails during a lock, production is shut after the unlock" {
  with_production_in_use(() => {
    since = checkpoint()
    reply = simulate(() => client("helper").post("/screen/lock", ""))
    has_restarted = since.output().contains("ready")
    if reply.end is :status(204) { expect run_in("/work/acme") == "screen_locked" }
    unlock_screen()
    expect run_in("/work/acme/prod") == "approval_needed"
    expect run_in("/work/acme") == if has_restarted { "approval_needed" } else { "acme-dev secret" }
  })
}

test "a lock counts even if the disk was full when it came" {
  with_production_in_use(() => {
    lock_on_full_disk()
    expect run_in("/work/acme/prod") == "screen_locked"
  })
}

test "a lock that couldn't be saved stops a request's approval, but not its denial" {
  with_shell_and_deploy(() => {
    report([starts(id(50))])
    request = ask(id(50), "/work/acme").text_at("request")
    lock_on_full_disk()
    expect answer(approve_request(request)) == "409 screen_locked"
    expect deny_request(request).status() == 204

    unlock_screen()
    expect answer(ask(id(50), "/work/acme")) == "403 denied"
    expect answer(ask_for_dev()) == "200 acme-dev secret"
    expect answer(ask_for_production()) == "403 approval_needed"
  })
}

test "a denial needs no disk, even when a lock that couldn't be saved has ended an approval" {
  with_shell_and_deploy(() => {
    request = ask(id(1), "/work/acme").text_at("request")
    with_disk(:full, () => {
      expect client("helper").post("/screen/lock", "").status() == 507
      expect deny_request(request).status() == 204
    })
  })
}

test "a lock that couldn't be saved refuses even the repeat of an approval" {
  with_shell_and_deploy(() => {
    repeater = developer().with_header("idempotency-key", "same")
    body = `{"process":{"pid":1,"started":1},"profile":"acme-dev","inheritable":true}`
    expect repeater.post("/approvals", body).status() == 201
    lock_on_full_disk()
    expect answer(repeater.post("/approvals", body)) == "409 screen_locked"
  })
}

type Health = ok | full | error

// A failing disk leaves it unknown whether an unlock was saved, so those only meet a full one.
type Step = lock(Health) | unlock | unlock_when_full | repeat_unlock | approve
type Steps = List<Step> where it.size <= 8

// Returns the status of the helper's report, once the disk has recovered.
fn report_on(disk: Health, action: Str, key: Str) -> Int {
  fault: DiskFault = match disk {
    :ok => :ok
    :full => :full
    :error => :error
  }

  helper = client("helper").with_header("idempotency-key", key)
  reply = with_disk(fault, optional: true, () => helper.post("/screen/{action}", ""))
  report([])  // so that several failures in a row aren't a silence
  reply.status()
}

fn follow(steps: [Step]) {
  with_clients(() => {
    expect report_on(:ok, "unlock", "first") == 204
    report([starts(id(2), id(1), "/work/acme/prod")])
    for profile in ["acme-dev", "acme-prod"] { _ = approve(id(1), profile) }

    var is_locked = false, has_production = true
    for at, step in steps {
      match step {
        :lock(disk) => {
          _ = report_on(disk, "lock", "{at}")
          is_locked = true
          has_production = false
        }
        :unlock => {
          expect report_on(:ok, "unlock", "{at}") == 204
          is_locked = false
          has_production = false
        }
        :unlock_when_full => expect report_on(:full, "unlock", "{at}") >= 500
        :repeat_unlock => expect report_on(:ok, "unlock", "first") == 204
        :approve => {
          expect approve(id(1), "acme-prod").status() == if is_locked { 409 } else { 201 }
          has_production = not is_locked
        }
      }

      status = developer().get("/status")
      expect status.json_at("screen_locked") == "{is_locked}"
      expect status.json_at("approvals.0.unlocked") == "{not is_locked}"
      expect status.int_at("approvals.size") == if has_production { 2 } else { 1 }
      expect (outcome(ask(id(1), "/work/acme")), outcome(ask(id(2), "/work/acme/prod")))
        == if is_locked {
          ("screen_locked", "screen_locked")
        } else {
          ("acme-dev secret", if has_production { "acme-prod secret" } else { "approval_needed" })
        }
    }
  })
}

test "from any lock to the next saved unlock, all is shut, whatever the disk does" (steps: Steps) {
  set_time_limit(120s)
  follow(steps)
}

test "only a new unlock that's saved ends a lock that wasn't" {
  follow([:lock(each(Health.all)), :unlock_when_full, :repeat_unlock, :approve, :unlock, :approve])
}

test "a lock that arrives while an unlock is being saved holds until a new unlock is saved" {
  lock_status = each(507, 503, 204)  // The disk fills up, fails, or saves the lock too.
  with_shell_and_deploy(() => {
    lock_screen()
    fault: DiskFault = if lock_status == 503 { :error_after(1) } else { :slow(100ms) }
    helper = client_as("unlocker", "helper").with_header("idempotency-key", "slow")
    (unlocked, locked) = with_disk(
      fault,
      () => tasks.all(
        () => helper.post("/screen/unlock", ""),
        () => {
          _ = tasks.sleep(if lock_status == 503 { 2ms } else { 50ms })
          if lock_status == 507 { set_disk_fault(:full) }
          client("helper").post("/screen/lock", "")
        },
      ),
    )

    expect unlocked.status() == 204 and locked.status() == lock_status
    for _ in 0..2 {
      expect answer(ask_for_dev()) == "409 screen_locked" and shown("screen_locked") == "true"
      expect helper.post("/screen/unlock", "").status() == 204  // It's only a repeat.
    }

    unlock_screen()
    expect answer(ask_for_dev()) == "200 acme-dev secret" and shown("screen_locked") == "false"
  })
}

test "a slow unlock doesn't settle a lock that came after it" {
  var locks = LockCounts()
  before_unlock = locks.latest()
  locks.hear()
  locks.settle(before_unlock)
  expect locks.has_unsaved()
}

// Each save takes five seconds, and a lock arrives one second into the loan's. `then` is how the
// disk behaves from that moment. Returns the loan's answer and the lock's status.
fn lock_during(loan: concurrent fn() -> Reply, then: DiskFault) -> (Text, Int) {
  (lent, locked) = with_disk(:slow(5s), () => tasks.all(loan, () => {
    _ = tasks.sleep(1s)
    set_disk_fault(then)
    client("helper").post("/screen/lock", "")
  }))

  (answer(lent), locked.status())
}

test "a loan that's being saved when a lock arrives is refused, even if the lock isn't saved" {
  (disk, lock_status) = each((DiskFault.slow(5s), 204), (DiskFault.full, 507))
  is_production = each(true, false)
  with_shell_and_deploy(() => {
    expect lock_during(() => if is_production { ask_for_production() } else { ask_for_dev() }, disk)
      == ("409 screen_locked", lock_status)

    unlock_screen()
    expect answer(ask_for_dev()) == "200 acme-dev secret"
    expect answer(ask_for_production()) == "403 approval_needed"
  })
}

test "a loan whose own save fails after a lock has arrived is refused for the lock" {
  with_shell_and_deploy(() => {
    expect lock_during(() => ask_for_dev(), :error) == ("409 screen_locked", 503)
  })
}

test "a loan that fails under a lock from before it arrived gets the disk's error" {
  with_shell_and_deploy(() => {
    lock_screen()
    set_disk_fault(:full)
    move_clock(15m)  // There's now an idle approval to remove.
    expect ask_for_dev().status() == 507
  })
}

test "a slow disk alone withholds no loan" {
  with_shell_and_deploy(() => {
    set_disk_fault(:slow(5s))
    expect answer(ask_for_production()) == "200 acme-prod secret"
  })
}

type Act = borrow_dev | borrow_production | lock | unlock | fill_disk
type Second = Int where 0 <= it <= 5
type Acts = List<(Act, Second)> where it.size <= 6
data Done { act: Act, sent: Moment, answered: Moment, is_lent: Bool }

fn perform(act: Act, user: Str) -> Bool {
  (tool, helper) = (client_as(user, "tool"), client_as(user, "helper"))
  match act {
    :borrow_dev => return ask(shell, "/work/acme", by: tool).contains("acme-dev secret")
    :borrow_production =>
      return ask(deploy, "/work/acme/prod", by: tool).contains("acme-prod secret")
    :lock | :unlock => _ = helper.post("/screen/{act.name}", "")
    :fill_disk => set_disk_fault(:full, optional: true)
  }

  false
}

// Each act begins in its own second, without waiting for the others, and each save takes two.
fn overlap(acts: [(Act, Second)]) {
  with_shell_and_deploy(() => {
    set_disk_fault(:slow(2s), optional: true)
    history = tasks.map(List.filled_by(acts.size, at => at), at => {
      (act, second) = acts[at]
      _ = tasks.sleep(1s * second + 100ms * at)
      sent = Clock.now()
      is_lent = perform(act, "caller {at}")
      Done { act, sent, answered: Clock.now(), is_lent }
    })

    for loan in history.filter(it => it.act is :borrow_dev | :borrow_production) {
      earlier = history.filter(it => it.sent < loan.answered)
      if earlier.all(it => it.act is :borrow_dev | :borrow_production) { expect loan.is_lent }
      for lock in earlier.filter(it => it.act is :lock and loan.is_lent) {
        expect loan.act is :borrow_dev
        expect earlier.any(it => it.act is :unlock and it.sent > lock.sent)
      }
    }
  })
}

test "no secret leaves while a lock lasts, or under an approval that it ended" (acts: Acts) {
  set_time_limit(120s)
  overlap(acts)
}
