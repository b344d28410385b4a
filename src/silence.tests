import json
import tasks
import unix { FakeProcess, Process }
import server/scenarios { move_clock, set_disk_fault, wait }
import ./scene {
  answer, approve, approved, ask_for_dev, ask_for_production, client, developer, exits, id,
  lock_screen, report, shell, shown, starts, with_disk, with_shell_and_deploy,
}

with scenarios, Process = FakeProcess.new()

fn sleep_for(time: Duration) {
  Process.time_asleep += time
  move_clock(time)
}

test "production ends a minute after the helper's last call, and the rest goes on" {
  with_shell_and_deploy(() => {
    wait(59s)
    expect answer(ask_for_production()) == "200 acme-prod secret"
    wait(1s)
    expect answer(ask_for_production()) == "403 approval_needed"
    expect answer(ask_for_dev()) == "200 acme-dev secret"
    expect shown("helper_silent") == "true" and approved() == ["40 acme-dev"]
    expect answer(approve(shell, "acme-prod")) == "409 helper_silent"
    expect answer(approve(id(7), "acme-prod")) == "404 unknown_process"
  })
}

test "a production approval doesn't return with the helper" {
  with_shell_and_deploy(() => {
    if each(true, false) { wait(61s) } else { sleep_for(61s) }
    report([])
    expect answer(ask_for_production()) == "403 approval_needed"
    expect shown("helper_silent") == "false"
    expect approve(shell, "acme-prod").status() == 201
    expect answer(ask_for_production()) == "200 acme-prod secret"
  })
}

test "an empty report puts silence off, and a malformed one doesn't" {
  with_shell_and_deploy(() => {
    wait(50s)
    report([])
    wait(50s)
    if each(true, false) {
      report([])
      wait(59s)
      expect answer(ask_for_production()) == "200 acme-prod secret"
    } else {
      expect client("helper").post("/processes/events", `{"events":[{}]}`).status() == 400
      wait(10s)
      expect answer(ask_for_production()) == "403 approval_needed"
    }
  })
}

test "a call on any of the helper's routes ends a silence, even if it's a repeat" {
  (method, path, body) = each(
    ("POST", "/processes/events", `{"events":[]}`),
    ("DELETE", "/processes", ""),
    ("POST", "/screen/lock", ""),
    ("POST", "/screen/unlock", ""),
  )

  with_shell_and_deploy(() => {
    helper = client("helper").with_header("idempotency-key", "same")
    for _ in 0..2 {
      wait(1m)
      expect developer().call(method, path, body).status() == 403
      expect shown("helper_silent") == "true"
      expect helper.call(method, path, body).status() == 204
      expect shown("helper_silent") == "false"
    }
  })
}

test "a lock or an unlock that isn't saved doesn't end a silence" {
  with_shell_and_deploy(() => {
    wait(1m)
    set_disk_fault(:full)
    helper = client("helper").with_header("idempotency-key", "new")
    expect helper.post("/screen/{each("lock", "unlock")}", "").status() == 507
    expect shown("helper_silent") == "true"
  })
}

test "silence is the last reason to refuse an approval" {
  with_shell_and_deploy(() => {
    wait(1m)
    expect answer(approve(shell, "nobody")) == "404 unknown_profile"
    expect approve(shell, "acme-dev").status() == 201
    lock_screen()
    wait(1m)
    expect answer(approve(shell, "acme-prod")) == "409 screen_locked"
  })
}

test "a silence counts even if the disk is full from before it until the helper is back" {
  with_shell_and_deploy(() => {
    with_disk(:full, () => {
      wait(70s)
      report([])
      expect shown("helper_silent") == "false" and approved() == ["40 acme-dev"]
    })

    expect answer(ask_for_production()) == "403 approval_needed"
  })
}

test "a silence counts even if a failing disk undoes the change that noticed it" {
  with_shell_and_deploy(() => {
    wait(50s)
    with_disk(:error, () => wait(20s))
    report([])
    expect approved() == ["40 acme-dev"] and answer(ask_for_production()) == "403 approval_needed"
  })
}

test "a silence counts even if it begins while a report or a loan is being saved" {
  with_shell_and_deploy(() => {
    wait(59.5s)
    set_disk_fault(:slow(700ms))
    if each(true, false) { report([starts(id(2))]) }
    expect answer(ask_for_production()) == "403 approval_needed"
  })
}

test "calls that race with the helper's return neither revive an approval nor lose a new one" {
  with_shell_and_deploy(() => {
    sleep_for(61s)
    (_, loan, given) = simulate(
      only: [],
      () => tasks.all(
        () => report([]),
        () => ask_for_production(),
        () => approve(id(1), "acme-prod"),
      ),
    )

    expect answer(loan) == "403 approval_needed"
    if given.status() == 201 {
      expect approved() == ["1 acme-prod", "40 acme-dev"]
    } else {
      expect answer(given) == "409 helper_silent" and approved() == ["40 acme-dev"]
    }
  })
}

table Step       | passes: Duration {
  short_wait     | 25s
  long_wait      | 45s
  sleep          | 45s
  date_forward   | 0s
  date_back      | 0s
  empty_report   | 0s
  repeat_report  | 0s
  bad_report     | 0s
  reused_key     | 0s
  unsaved_report | 10s
  approval       | 0s
  loan           | 0s
}

type Steps = List<Step> where it.size <= 10

fn send_report(key: Str, events: Str) -> Int {
  helper = client("helper").with_header("idempotency-key", key)
  helper.post("/processes/events", "\{\"events\":[{events}]}").status()
}

// This keeps the true time since the helper's last call that succeeded. It only looks at the
// service where a step says to, so a silence may come and go unseen.
fn follow(steps: [Step]) {
  with_shell_and_deploy(() => {
    exit = json.encode(exits(id(7)))
    expect send_report("first", "") == 204

    var quiet = 0s, has_production = true, was_set_back = false
    for step in steps + [:loan] {
      quiet += step.passes
      is_silent = quiet >= 60s
      if is_silent { has_production = false }

      match step {
        :short_wait | :long_wait => wait(step.passes)
        :sleep => sleep_for(step.passes)
        :date_forward => move_clock(50s)
        :date_back => {
          if not was_set_back { move_clock(-40s) }  // Two would end every approval.
          was_set_back = true
        }
        :empty_report => report([])
        :repeat_report => expect send_report("first", "") == 204
        :bad_report => expect send_report("bad", "7") == 400
        :reused_key => expect send_report("first", exit) == 409
        :unsaved_report =>
          with_disk(:full, recovery: step.passes, () => expect send_report("unsaved", exit) == 507)
        :approval => {
          expect approve(shell, "acme-prod").status() == if is_silent { 409 } else { 201 }
          has_production = not is_silent
        }
        :loan => {
          expect approved().has("40 acme-prod") == has_production
          expect shown("helper_silent") == "{is_silent}"
          expect answer(ask_for_dev()) == "200 acme-dev secret"
          expect answer(ask_for_production())
            == if has_production { "200 acme-prod secret" } else { "403 approval_needed" }
        }
      }

      if step is :empty_report | :repeat_report { quiet = 0s }
    }
  })
}

test "production is lent just when there's been no silence since its approval" (steps: Steps) {
  set_time_limit(120s)
  follow(steps)
}

test "only time brings a silence, and only a call that succeeds puts it off" {
  set_time_limit(120s)
  follow([
    each(Step.long_wait, :sleep),
    each(Step.all),
    :short_wait,
    each(Step.loan, :empty_report),
  ])
}
