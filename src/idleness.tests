import time
import unix { FakeProcess, Process }
import server/scenarios { kill, move_clock, set_disk_fault, start, stored_rows, wait }
import ./scene {
  approve, approved, ask, borrow, developer, id, lock_screen, outcome, report, run_in, starts,
  unlock_screen, with_clients, with_disk,
}

with scenarios, Process = FakeProcess.new()

// Shell 1 is approved for acme-dev, which neither a lock nor a silence ends.
fn with_only_dev_approved(play: fn()) {
  with_clients(() => {
    _ = approve(id(1), "acme-dev")
    play()
  })
}

test "an approval's last moment is just before its end" {
  used_at = Moment.epoch()
  approval = Approval {
    holder: 1,
    is_inheritable: true,
    reason: "",
    approved_at: used_at,
    approved_in: none,
    used_at,
    ends_at: used_at + 1m,
  }

  expect [0ms, 59_999ms].all(after => is_in_time(approval, used_at + after))
  expect [-1ms, 1m].all(after => not is_in_time(approval, used_at + after))
}

test "each loan puts the end off, and a refusal doesn't" {
  with_only_dev_approved(() => {
    for _ in 0..3 {
      move_clock(14m)
      expect outcome(borrow(1)) == "acme-dev secret"
    }

    move_clock(14m)
    expect run_in("/work/acme", "npm") == "unknown_credential"
    move_clock(1m)
    expect approved() == []
    expect outcome(borrow(1)) == "approval_needed"
  })
}

test "the status says when an approval ends, by its profile's idle time" {
  with_clients(() => {
    body = `{"client":"acme","production":false,"idle_seconds":60}`
    expect developer().put("/profiles/acme-dev", body).int_at("idle_seconds") == 60
    given = approve(id(1), "acme-dev")
    ends_at = developer().get("/status").text_at("approvals.0.ends_at")
    expect time.parse(ends_at) == time.parse(given.text_at("origin.at")).map(at => at + 1m)
  })
}

test "a loan renews only the nearest approval that allows it" {
  with_only_dev_approved(() => {
    report([starts(id(2), id(1))])
    _ = approve(id(2), "acme-dev")
    move_clock(10m)
    expect outcome(ask(id(2), "/work/acme")) == "acme-dev secret"
    move_clock(10m)
    expect approved() == ["2 acme-dev"]
  })
}

test "idle time goes on while the screen is locked" {
  with_only_dev_approved(() => {
    lock_screen()
    move_clock(20m)
    unlock_screen()
    expect outcome(borrow(1)) == "approval_needed"
  })
}

test "setting the clock back doesn't revive an approval" {
  with_only_dev_approved(() => {
    wait(16m)
    expect stored_rows("approvals").is_empty()
    move_clock(-10m)
    expect outcome(borrow(1)) == "approval_needed"
  })
}

test "setting the clock back doesn't lengthen an approval" {
  with_only_dev_approved(() => {
    move_clock(-1h)
    expect outcome(borrow(1)) == "approval_needed"
    report([starts(id(2))])
    move_clock(61m)
    expect outcome(borrow(1)) == "approval_needed"
  })
}

// This doesn't leave the job time to remove it.
test "an approval that a loan has found idle stays over, even if the clock then goes back" {
  with_only_dev_approved(() => {
    move_clock(16m)
    expect outcome(borrow(1)) == "approval_needed"
    move_clock(-10m)
    expect outcome(borrow(1)) == "approval_needed"
  })
}

test "setting the clock back part of the way doesn't lengthen an approval" {
  with_only_dev_approved(() => {
    wait(14m)
    move_clock(-13m)
    wait(13m)
    expect outcome(borrow(1)) == "approval_needed"
  })
}

test "an approval doesn't come back when the clock catches up with it" {
  with_only_dev_approved(() => {
    move_clock(-1h)
    wait(65m)
    expect outcome(borrow(1)) == "approval_needed"
  })
}

test "the status doesn't show an approval that setting the clock back has ended" {
  with_only_dev_approved(() => {
    move_clock(-1h)
    expect approved() == []
  })
}

test "an approval that has just gone idle isn't there to revoke" {
  with_only_dev_approved(() => {
    move_clock(16m)
    expect developer().delete("/approvals/1/acme-dev").status() == 404
  })
}

test "a small step back ends nothing, until such steps add up to over a minute" {
  with_only_dev_approved(() => {
    move_clock(-40s)
    wait(1m)
    expect approved() == ["1 acme-dev"] and outcome(borrow(1)) == "acme-dev secret"
    move_clock(-40s)
    expect outcome(borrow(1)) == "approval_needed"
  })
}

test "a step back that meets a full disk still ends approvals" {
  with_only_dev_approved(() => {
    wait(10m)
    with_disk(:full, recovery: 0s, () => {
      move_clock(-5m)
      wait(1m)
    })

    expect approved() == []
    wait(10s)
    expect outcome(borrow(1)) == "approval_needed"
  })
}

test "a refusal that ends nothing needs no room on the disk" {
  with_only_dev_approved(() => {
    set_disk_fault(:full, optional: true)
    expect outcome(ask(id(1), "/work/acme", "npm")) == "unknown_credential"
  })
}

// A sleep passes time without the service running, and a step back moves the date without any time
// passing.
table Step   | passes: Duration | sets_back: Duration {
  short_wait | 4m               | 0s
  long_wait  | 10m              | 0s
  sleep      | 7m               | 0s
  small_step | 0s               | 40s
  step       | 0s               | 3m
  large_step | 0s               | 1h
  restart    | 0s               | 0s
  loan       | 0s               | 0s
  approval   | 0s               | 0s
}

type Steps = List<Step> where it.size <= 12

// This keeps the true time, which the service is never told.
fn follow(steps: [Step]) {
  with_only_dev_approved(() => {
    var idle = 0s, set_back = 0s, leeway = 0s, has_restarted = false
    for step in steps + [:loan] {
      idle += step.passes
      set_back += step.sets_back
      if step is :small_step { leeway += step.sets_back }

      match step {
        :short_wait | :long_wait => wait(step.passes)
        :small_step | :step | :large_step => move_clock(0s - step.sets_back)
        :sleep => {
          Process.time_asleep += step.passes
          move_clock(step.passes)
        }
        :restart => {
          wait(2s)
          kill()
          start([])
          wait(2s)
          has_restarted = true
        }
        :approval => {
          expect approve(id(1), "acme-dev").status() == 201
          expect approved() == ["1 acme-dev"]
          idle = 0s
          has_restarted = false
        }
        :loan => {
          is_shown = approved() == ["1 acme-dev"]
          expect outcome(borrow(1)) == if is_shown { "acme-dev secret" } else { "approval_needed" }
          if idle >= 15m + leeway or has_restarted { expect not is_shown }
          if idle < 14m and set_back == 0s and not has_restarted { expect is_shown }
          if is_shown { idle = 0s }
        }
      }
    }
  })
}

test "whatever the clock does, what's shown is lent, and nothing that's truly idle" (steps: Steps) {
  set_time_limit(120s)
  follow(steps)
}

test "no step back lengthens an approval, whatever comes before and after it" {
  set_time_limit(120s)
  follow([
    each(Step.long_wait, :sleep),
    :short_wait,
    each(Step.step, :large_step),
    each(Step.short_wait, :sleep, :restart, :approval),
    :short_wait,
  ])
}

test "a sleep doesn't hide a step back that comes just before or after it" {
  follow([:step, :sleep, :short_wait, :step, :sleep])
  follow([:long_wait, :sleep, :step])
}

// A reading is taken before its change, and changes needn't run in the order of their readings.
test "readings that arrive out of order show no step back that wasn't made" {
  earlier = ClockReading { date: Moment.epoch() + 2h, since_boot: 1h }
  later = ClockReading { date: earlier.date + each(1h, -1h), since_boot: 1h + 1ms }
  var state = State {}
  end_all_if_lost_track(edit state, later)
  expect not is_set_back(state, earlier)
  end_all_if_lost_track(edit state, earlier)
  expect not is_set_back(state, later)
}
