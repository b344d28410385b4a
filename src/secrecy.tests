import json
import server/scenarios { TestClient, anonymous, Reply }
import server/two_worlds
import ./scene {
  approve, approve_request, ask, client, client_as, developer, id, lock_screen, report, starts,
  undo_revoke, unlock_screen, with_clients,
}

import ./state { Pid }

with scenarios

fn store(secret: Str, by: TestClient, name: Str = "aws") -> Reply {
  by.put("/profiles/acme-dev/credentials/{name}", json.object().put("secret", secret).finish())
}

// Asks in each way that's refused, and for another profile's secret.
fn ask_around(tool: TestClient) {
  report([
    starts(id(2), id(1)),
    starts(id(3), id(1), "/work/ACME"),
    starts(id(4), id(1), "/tmp"),
    starts(id(5), id(1), "/work/globex"),
  ])

  _ = approve(id(5), "globex-dev")
  for (pid, folder, credential, expected) in [
    (9, "/work/acme", "aws", "unknown_process"),
    (4, "/work/acme", "aws", "folder_mismatch"),
    (4, "/tmp", "aws", "no_profile"),
    (3, "/work/ACME", "aws", "folder_spelling"),
    (2, "/work/acme", "guess", "unknown_credential"),
    (2, "/work/acme", "aws", "approval_needed"),
    (5, "/work/globex", "aws", "globex-dev secret"),
  ] {
    expect scene.outcome(ask(id(Pid(pid)), folder, credential, by: tool)) == expected
  }

  lock_screen()
  expect scene.outcome(ask(id(1), "/work/acme", by: tool)) == "screen_locked"
  unlock_screen()
}

test "only the tool that borrows a secret can tell what it is" {
  set_time_limit(120s)
  two_worlds.run(with_clients, worlds => {
    (borrower, stranger) = (client_as("borrower", "tool"), client_as("stranger", "tool"))
    repeater = developer().with_header("idempotency-key", "once")
    _ = worlds.secretly_either(
      owner: borrower,
      outsiders: [developer(), client("helper"), stranger, anonymous()],
      () => store("guess", repeater),
      () => store("globex-dev secret", repeater),  // It's longer, and is another profile's too.
    )

    // Neither the idempotency key nor a second credential says whether a guess is right.
    _ = store("guess", repeater)
    _ = store("guess", developer(), "npm")

    _ = approve(id(1), "acme-dev", inheritable: false)
    expect ask(id(1), "/work/acme", by: borrower).status() == 200
    ask_around(stranger)
    _ = developer().get("/status")

    request = developer().get("/requests").text_at("items.0.id")
    for outsider in [client("helper"), stranger, anonymous(), developer()] {
      _ = outsider.post("/requests/{request}/deny", "")
    }

    expect scene.outcome(ask(id(2), "/work/acme", by: stranger)) == "denied"
    expect approve_request(request).status() == 201
    _ = developer().delete("/approvals/2/acme-dev")
    expect undo_revoke().int_at("restored.size") == 1
    _ = developer().delete("/approvals/2/acme-dev")

    // Any tool may name shell 1, and the outsiders go on to try every route.
    _ = developer().delete("/approvals/1/acme-dev")
    worlds.also_get(["/profiles/acme-dev/credentials", "/profiles/acme-dev/credentials?limit=1"])
  })
}
