import server/scenarios { kill, start }
import ./scene {
  answer, ask_for_production, client, deploy, developer, exits, id, moves, report, shell, starts,
  with_server, with_shell_and_deploy,
}

with scenarios

test "the developer sees what the helper reported, even after a crash" {
  with_server(() => {
    report([starts(id(1)), starts(id(2), id(1)), starts(id(3), id(2))])
    report([moves(id(2), "/work/acme/../globex"), exits(id(3))])
    kill()
    start([])
    listed = developer().get("/processes")
    expect listed.int_at("items.size") == 2
    expect listed.json_at("items.1")
      == `{"pid":2,"started":1,"parent":1,"folder":"/work/globex/","program":"zsh","terminal":false}`
  })
}

test "a process is marked as a terminal only if its own start says so" {
  with_server(() => {
    report([starts(id(1), terminal: true), moves(id(1), "/tmp")])
    child = `{"type":"start","process":{"pid":2,"started":1},"parent":{"pid":1,"started":1}}`
    expect client("helper").post("/processes/events", "\{\"events\":[{child}]}").status() == 204
    kill()
    start([])
    listed = developer().get("/processes")
    expect listed.json_at("items.0.terminal") == "true"
    expect listed.json_at("items.1.terminal") == "false"
  })
}

test "a process that moves to an unreadable folder doesn't keep its last one" {
  with_server(() => {
    report([starts(id(1)), moves(id(1), "(unreachable)/work/acme")])
    expect developer().get("/processes").json_at("items.0.folder") == "null"
  })
}

test "only the first 1,000 bytes of a program are kept, less a character that the cut splits" {
  with_server(() => {
    programs = ["p".repeat(1000), "p".repeat(1001), "p".repeat(999) + "é"]
    report(List.filled_by(3, at => starts(id(Pid(at)), program: programs[at])))
    listed = developer().get("/processes")
    for at, size in [1000, 1000, 999] {
      expect listed.text_at("items.{at}.program") == "p".repeat(size)
    }
  })
}

test "a reset forgets every process, even if it repeats an earlier one's key" {
  with_server(() => {
    for _ in 0..2 {
      report([starts(id(1)), starts(id(2))])
      expect client("helper").with_header("idempotency-key", "1").delete("/processes").status()
        == 204
      expect developer().get("/processes").int_at("items.size") == 0
    }
  })
}

test "a report that's too long or has a malformed event is refused whole" {
  with_shell_and_deploy(() => {
    exit = json.encode(exits(shell))
    exec = exit.replace("exit", "exec")
    for events in [List.filled(1001, exit).join(","), "{exit},{exec}"] {
      expect client("helper").post("/processes/events", "\{\"events\":[{events}]}").status() == 400
    }

    expect answer(ask_for_production()) == "200 acme-prod secret"
    expect parent_of_deploy() == "40"
  })
}

test "a process shows no parent once that has exited, even if it starts again" {
  with_shell_and_deploy(() => {
    report(List.filled(1000, exits(shell)))
    expect parent_of_deploy() == "null"
    report([starts(shell)])
    expect parent_of_deploy() == "null"
  })
}

fn parent_of_deploy() -> Text {
  listed = developer().get("/processes")
  last = listed.int_at("items.size") - 1
  expect listed.int_at("items.{last}.pid") == deploy.pid
  listed.json_at("items.{last}.parent")
}
