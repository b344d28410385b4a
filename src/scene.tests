// What the scenes share. They run the real server on a simulated network, disk and clock.
import json
import server/scenarios { DiskFault, Reply, TestClient, as_user, set_disk_fault, wait }
import ./approvals { NewApproval }
import ./main
import ./processes { Event, Exit, Move, ProcessId, Start }
import ./state { Name, Pid }

fn token(name: Str) -> Text { "{name}-token-0123456789abcdef" }

pub fn with_server(scene: fn()) {
  tokens = ["developer", "helper", "tool"].map(name => "{name}:{token(name)}").join(",")
  scenarios.run(main.main, settings: ["TOKENS={tokens}", "SECRETS_KEY={"k".repeat(32)}"], scene)
}

pub fn client(name: Str) -> TestClient { client_as(name, name) }

// A scene tells clients apart by `user`, so two of them can have one caller's token.
pub fn client_as(user: Str, caller: Str) -> TestClient {
  as_user(user).with_header("authorization", "Bearer {token(caller)}")
}

pub fn developer() -> TestClient { client("developer") }

pub fn put_profile(name: Str, owner: Str, production: Bool = false) -> Reply {
  body = json.object().put("client", owner).put("production", production).finish()
  developer().put("/profiles/{name}", body)
}

pub fn add_folder(folder: Str, profile: Str) -> Reply {
  developer().post("/folders", json.object().put("folder", folder).put("profile", profile).finish())
}

pub fn put_credential(profile: Str, name: Str, secret: Str) -> Reply {
  body = json.object().put("secret", secret).finish()
  developer().put("/profiles/{profile}/credentials/{name}", body)
}

pub fn id(pid: Pid, started: Int = 1) -> ProcessId { ProcessId { pid, started } }

pub fn starts(
  process: ProcessId,
  parent: ProcessId? = none,
  folder: Str = "/work/acme",
  program: Str = "zsh",
  terminal: Bool = false,
) -> Event {
  :start(Start { process, parent, folder, program, terminal })
}

pub fn moves(process: ProcessId, folder: Str) -> Event { :move(Move { process, folder }) }
pub fn exits(process: ProcessId) -> Event { :exit(Exit { process }) }

pub fn report(events: List<Event>) {
  body = json.object().put("events", events).finish()
  expect client("helper").post("/processes/events", body).status() == 204
}

// Lets this much time pass, with a report from the helper every 15 seconds.
pub fn pass(time: Duration) {
  until = Clock.now() + time
  while Clock.now() < until {
    report([])
    wait(min(until - Clock.now(), 15s))
  }
}

pub fn approve(process: ProcessId, profile: Name, inheritable: Bool = true) -> Reply {
  new = NewApproval { process, profile, inheritable, reason: "ticket 12" }
  developer().post("/approvals", json.encode(new))
}

pub fn approve_request(request: Str, body: Str = "\{}") -> Reply {
  developer().post("/requests/{request}/approve", body)
}

pub fn deny_request(request: Str) -> Reply { developer().post("/requests/{request}/deny", "") }

pub fn undo_revoke() -> Reply { developer().post("/approvals/undo", "") }

// Returns a line of these fields for each item of a list in a reply.
pub fn lines_of(reply: Reply, list: Str, fields: [Str]) -> List<Text> {
  List.filled_by(Size(reply.int_at("{list}.size")), i => {
    fields.map(field => reply.json_at("{list}.{i}.{field}").replace(`"`, "")).join(" ")
  })
}

// Returns each approval that the status shows, as its holder's number and its profile.
pub fn approved() -> List<Text> {
  lines_of(developer().get("/status"), "approvals", ["origin.process.pid", "profile"])
}

// Two clients, and shell 1 in Acme's folder. Each profile has a credential called "aws".
pub fn with_clients(scene: fn()) {
  with_server(() => {
    for (profile, owner, folder) in [
      ("acme-dev", "acme", "/work/acme"),
      ("acme-prod", "acme", "/work/acme/prod"),
      ("globex-dev", "globex", "/work/globex"),
    ] {
      _ = put_profile(profile, owner, production: profile == "acme-prod")
      _ = add_folder(folder, profile)
      _ = put_credential(profile, "aws", "{profile} secret")
    }

    report([starts(id(1))])
    scene()
  })
}

pub fn ask(
  process: ProcessId,
  folder: Str,
  credential: Str = "aws",
  by: TestClient = client("tool"),
) -> Reply {
  body = json.object().put("process", process).put("folder", folder).put("credential", credential)
  by.post("/loans", body.finish())
}

// Asks as this process, from Acme's folder. Process 44 asks from the production folder, where the
// scenes that have it start it.
pub fn borrow(pid: Pid, credential: Str = "aws") -> Reply {
  ask(id(pid), if pid == 44 { "/work/acme/prod" } else { "/work/acme" }, credential)
}

// Returns the secret that was lent, or else the error's code.
pub fn outcome(reply: Reply) -> Text {
  reply.text_at(if reply.status() == 200 { "secret" } else { "error" })
}

// Runs a command in shell 1, and returns the outcome of its asking for a credential.
pub fn run_in(folder: Str, credential: Str = "aws") -> Text {
  report([starts(id(99), id(1), folder)])
  outcome(ask(id(99), folder, credential))
}

pub const shell = id(40, started: 100)
pub const deploy = id(41, started: 105)

// `shell` is in Acme's folder, and is approved for both of its profiles. Its child `deploy` is in
// the production folder. The helper has only just reported them.
pub fn with_shell_and_deploy(scene: fn()) {
  with_clients(() => {
    report([starts(shell), starts(deploy, shell, "/work/acme/prod")])
    for profile in ["acme-dev", "acme-prod"] { expect approve(shell, profile).status() == 201 }
    scene()
  })
}

pub fn ask_for_dev() -> Reply { ask(shell, "/work/acme") }
pub fn ask_for_production() -> Reply { ask(deploy, "/work/acme/prod") }

// Returns a reply's status and its outcome, as in "403 approval_needed".
pub fn answer(reply: Reply) -> Text { "{reply.status()} {outcome(reply)}" }

// Returns a field of the status, as JSON.
pub fn shown(field: Str) -> Text { developer().get("/status").json_at(field) }

pub fn lock_screen() {
  expect client("helper").post("/screen/lock", "").status() == 204
}

pub fn unlock_screen() {
  expect client("helper").post("/screen/unlock", "").status() == 204
}

// Plays this while the disk has a fault. It then mends the disk, and lets `recovery` pass so that
// the service notices. The scene fails if nothing meets the fault, unless that's `optional`.
pub fn with_disk<T>(
  fault: DiskFault,
  play: fn() -> T,
  optional: Bool = false,
  recovery: Duration = 10s,
) -> T {
  set_disk_fault(fault, optional)
  played = play()
  set_disk_fault(:ok)
  if recovery > 0s { wait(recovery) }
  played
}

pub fn lock_on_full_disk(recovery: Duration = 10s) {
  reply = with_disk(:full, recovery: recovery, () => client("helper").post("/screen/lock", ""))
  expect reply.status() == 507
}
