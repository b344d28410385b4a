import unix { FakeProcess, Process }
import server/scenarios { move_clock, wait }
import ./scene {
  answer, approve, approved, ask_for_dev, ask_for_production, client, id, report, shell, shown,
  with_terminal,
}

with scenarios, Process = FakeProcess.new()

fn sleep_for(time: Duration) {
  Process.time_asleep += time
  move_clock(time)
}

test "production ends a minute after the helper's last call, and the rest goes on" {
  with_terminal(() => {
    wait(59s)
    expect answer(ask_for_production()) == "200 acme-prod secret"
    wait(1s)
    expect answer(ask_for_production()) == "403 approval_needed"
    expect answer(ask_for_dev()) == "200 acme-dev secret"
    expect shown("helper_silent") == "true" and approved() == ["40 acme-dev"]
    expect answer(approve(shell, "acme-prod")) == "409 helper_silent"
    expect answer(approve(id(7), "acme-prod")) == "404 unknown_process"
  })
}

test "a production approval doesn't return with the helper" {
  with_terminal(() => {
    if each(true, false) { wait(61s) } else { sleep_for(61s) }
    report([])
    expect answer(ask_for_production()) == "403 approval_needed"
    expect shown("helper_silent") == "false"
    expect approve(shell, "acme-prod").status() == 201
    expect answer(ask_for_production()) == "200 acme-prod secret"
  })
}

test "an empty report puts silence off, and a malformed one doesn't" {
  with_terminal(() => {
    wait(50s)
    report([])
    wait(50s)
    if each(true, false) {
      report([])
      wait(59s)
      expect answer(ask_for_production()) == "200 acme-prod secret"
    } else {
      expect client("helper").post("/processes/events", `{"events":[{}]}`).status() == 400
      wait(10s)
      expect answer(ask_for_production()) == "403 approval_needed"
    }
  })
}
