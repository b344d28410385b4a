import tasks
import server/scenarios { checkpoint, count_writes_containing, kill, set_disk_fault, start, wait }
import ./scene {
  add_folder, answer, approve, approve_request, approved, ask, ask_for_dev, ask_for_production,
  client, developer, exits, id, lock_screen, moves, outcome, put_credential, put_profile, report,
  run_in, shell, shown, starts, undo_revoke, with_clients, with_shell_and_deploy,
}

with scenarios

test "a command borrows its folder's credential once its terminal is approved" {
  with_clients(() => {
    report([starts(id(2), id(1)), starts(id(3), id(2), "/work/acme/src")])
    refusal = ask(id(3), "/work/acme/src")
    expect refusal.status() == 403 and refusal.text_at("error") == "approval_needed"
    expect refusal.text_at("profile") == "acme-dev"

    _ = approve(id(1), "acme-dev")
    loan = ask(id(3), "/work/acme/src")
    expect loan.text_at("secret") == "acme-dev secret"
    expect loan.int_at("approval.origin.process.pid") == 1
    expect loan.header("cache-control").contains("no-store")
  })
}

test "one client's approval gets nothing in another's folder, however it's written" {
  with_clients(() => {
    _ = approve(id(1), "acme-dev")
    expect run_in("/work/globex") == "approval_needed"
    expect run_in("/work/acme/../globex") == "approval_needed"
    expect run_in("/work/acme/prod") == "approval_needed"
    expect run_in("/work/acme/PROD") == "folder_spelling"
    expect run_in("/work/acme-old") == "no_profile"
    expect run_in("/work/globex/..//acme/.") == "acme-dev secret"
  })
}

test "a folder inside another client's never falls back on that client's credential" {
  with_clients(() => {
    _ = add_folder("/work/acme/vendor", "globex-dev")
    _ = put_credential("acme-dev", "npm", "acme's npm token")
    for profile in ["acme-dev", "globex-dev"] { _ = approve(id(1), profile) }
    expect run_in("/work/acme/vendor") == "globex-dev secret"
    expect run_in("/work/acme/vendor", "npm") == "unknown_credential"
  })
}

test "a tool and the helper have to agree on its folder" {
  with_clients(() => {
    for profile in ["acme-dev", "globex-dev"] { _ = approve(id(1), profile) }
    expect outcome(ask(id(1), "/work/globex")) == "folder_mismatch"
    report([moves(id(1), "/work/globex")])
    expect outcome(ask(id(1), "/work/acme")) == "folder_mismatch"
    expect outcome(ask(id(1), "/work/globex/")) == "globex-dev secret"
  })
}

test "an approval that isn't inheritable serves its holder alone, and hides no other" {
  with_clients(() => {
    report([starts(id(2), id(1)), starts(id(3), id(2))])
    _ = approve(id(2), "acme-dev", inheritable: false)
    expect outcome(ask(id(2), "/work/acme")) == "acme-dev secret"
    expect outcome(ask(each(id(1), id(3)), "/work/acme")) == "approval_needed"
    _ = approve(id(1), "acme-dev")
    expect outcome(ask(id(3), "/work/acme")) == "acme-dev secret"
  })
}

test "a reused process number gets nothing, whether or not the helper has noticed" {
  with_clients(() => {
    _ = approve(id(1), "acme-dev")
    reused = id(1, started: 2)
    expect outcome(ask(reused, "/work/acme")) == "unknown_process"

    if each(true, false) { report([exits(id(1))]) }
    report([starts(reused), starts(id(2), reused)])
    for process in [reused, id(2)] {
      expect outcome(ask(process, "/work/acme")) == "approval_needed"
    }
  })
}

test "an orphan doesn't inherit from a new process that has its parent's number" {
  with_clients(() => {
    report([starts(id(2), id(1)), exits(id(1)), starts(id(1))])
    _ = approve(id(1), "acme-dev")
    expect outcome(ask(id(2), "/work/acme")) == "approval_needed"
  })
}

test "a repeated request is judged afresh, and no secret is kept for it" {
  with_clients(() => {
    since = checkpoint()
    _ = approve(id(1), "acme-dev")
    tool = client("tool").with_header("idempotency-key", "same")
    expect outcome(ask(id(1), "/work/acme", by: tool)) == "acme-dev secret"
    expect not developer().get("/status").contains("acme-dev secret")

    _ = developer().delete("/approvals")
    expect outcome(ask(id(1), "/work/acme", by: tool)) == "approval_needed"
    expect count_writes_containing("acme-dev secret") == 0
    expect since.places_reached("acme-dev secret").is_empty()
  })
}

test "a secret outlasts a crash, but doesn't open under another key" {
  with_clients(() => {
    kill()
    start([])
    _ = approve(id(1), "acme-dev")
    expect run_in("/work/acme") == "acme-dev secret"

    kill()
    start(["SECRETS_KEY={"x".repeat(32)}"])
    _ = approve(id(1), "acme-dev")
    expect ask(id(1), "/work/acme").status() == 500
  })
}

test "a loan whose secret can't be decrypted says so, and restarts no idle time" {
  with_shell_and_deploy(() => {
    start(["SECRETS_KEY={"x".repeat(32)}"])
    expect answer(ask_for_dev()) == "403 approval_needed"
    _ = approve(shell, "acme-dev")
    ends_at = shown("approvals.0.ends_at")

    wait(10s)
    refusal = ask_for_dev()
    expect shown("approvals.0.ends_at") == ends_at
    expect answer(refusal) == "500 secret_unreadable"
    expect refusal.text_at("message").contains("SECRETS_KEY")

    _ = put_credential("acme-dev", "aws", "stored again")
    expect answer(ask_for_dev()) == "200 stored again"
    expect shown("approvals.0.ends_at") > ends_at
  })
}

test "every other refusal comes before a secret that can't be decrypted" {
  with_shell_and_deploy(() => {
    start(["SECRETS_KEY={"x".repeat(32)}"])
    _ = approve(shell, "acme-dev")
    expect outcome(ask_for_production()) == "approval_needed"
    expect outcome(ask(shell, "/work/acme", "npm")) == "unknown_credential"
    expect outcome(ask(shell, "/work/globex")) == "folder_mismatch"
    lock_screen()
    expect outcome(ask_for_dev()) == "screen_locked"
  })
}

test "a loan that races with its secret being stored again renews only if it's lent" {
  with_shell_and_deploy(() => {
    is_readable = each(true, false)
    if not is_readable { start(["SECRETS_KEY={"x".repeat(32)}"]) }
    _ = approve(shell, "acme-dev")
    ends_at = shown("approvals.0.ends_at")
    wait(1s)
    (loan, _) = simulate(
      only: [],
      () => tasks.all(() => ask_for_dev(), () => put_credential("acme-dev", "aws", "new")),
    )

    expect ["new", if is_readable { "acme-dev secret" } else { "secret_unreadable" }].has(
      outcome(loan)
    )
    expect (shown("approvals.0.ends_at") > ends_at) == (loan.status() == 200)
  })
}

test "loans that race with the end of their approval don't bring it back" {
  ending = each("lock", "revoke", "exit", "profile")
  with_clients(() => {
    folder = "/work/acme/prod"
    report([starts(id(2), id(1), folder), starts(id(3), id(1), folder)])
    _ = approve(id(1), "acme-prod")
    (first, _, second) = simulate(
      only: [],
      () => tasks.all(
        () => outcome(ask(id(2), folder)),
        () => match ending {
          "lock" => lock_screen()
          "revoke" => expect developer().delete("/approvals/1/acme-prod").status() == 204
          "exit" => report([exits(id(1))])
          else => expect put_profile("acme-prod", "acme", production: false).status() == 200
        },
        () => outcome(ask(id(3), folder)),
      ),
    )

    refusal = if ending == "lock" { "screen_locked" } else { "approval_needed" }
    expect [first, second].all(it => it == "acme-prod secret" or it == refusal)
    expect approved() == []
    expect outcome(ask(id(2), folder)) == refusal
  })
}

test "a loan and an approval are refused in the same words, for an unknown process or a lock" {
  with_shell_and_deploy(() => {
    unknown = `{"error":"unknown_process","message":"The helper hasn't reported that process."}`
    for (reply, status) in [(ask(id(7), "/work/acme"), 409), (approve(id(7), "acme-dev"), 404)] {
      expect reply.status() == status and reply.body == unknown
    }

    lock_screen()
    locked = `{"error":"screen_locked","message":"The screen is locked."}`
    for reply in [
      ask(id(7), "/work/acme"),
      approve(id(7), "acme-dev"),
      approve_request("nope"),
      undo_revoke(),
    ] {
      expect reply.status() == 409 and reply.body == locked
    }
  })
}

test "a full disk lends nothing, but a secret that can't be decrypted still says so" {
  with_shell_and_deploy(() => {
    start(["SECRETS_KEY={"x".repeat(32)}"])
    _ = put_credential("acme-dev", "db", "db secret")
    _ = approve(shell, "acme-dev")
    ends_at = shown("approvals.0.ends_at")
    wait(1s)

    set_disk_fault(:full)
    unreadable = ask_for_dev()
    expect answer(unreadable) == "500 secret_unreadable"
    expect unreadable.text_at("profile") == "acme-dev"
    unsaved = ask(shell, "/work/acme", "db")
    expect unsaved.status() == 507 and not unsaved.contains("db secret")
    expect shown("approvals.0.ends_at") == ends_at
  })
}

test "a terminal that's started from an approved shell inherits its approvals" {
  with_shell_and_deploy(() => {
    report([starts(id(50), shell, terminal: true), starts(id(51), id(50), "/work/acme/prod")])
    loan = ask(id(51), "/work/acme/prod")
    expect answer(loan) == "200 acme-prod secret"
    expect loan.int_at("approval.origin.process.pid") == 40
    expect developer().get("/requests").json_at("items") == "[]"
  })
}
