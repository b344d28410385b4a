import tasks
import server/scenarios { kill, power_loss, set_disk_fault, start, wait }
import ./scene {
  approve, approved, client, developer, id, lock_screen, run_in, unlock_screen, with_clients,
}

with scenarios

fn with_both_approved(play: fn()) {
  with_clients(() => {
    for profile in ["acme-dev", "acme-prod"] { _ = approve(id(1), profile) }
    expect run_in("/work/acme/prod") == "acme-prod secret"
    play()
  })
}

test "a lock ends production approvals, and pauses the others" {
  with_both_approved(() => {
    lock_screen()
    for folder in ["/work/acme", "/work/acme/prod"] { expect run_in(folder) == "screen_locked" }
    expect approve(id(1), "acme-prod").text_at("error") == "screen_locked"
    expect approved() == ["1 acme-dev"]
    status = developer().get("/status")
    expect status.json_at("screen_locked") == "true"
    expect status.json_at("approvals.0.unlocked") == "false"

    unlock_screen()
    expect developer().get("/status").json_at("approvals.0.unlocked") == "true"
    expect run_in("/work/acme") == "acme-dev secret"
    expect run_in("/work/acme/prod") == "approval_needed"
    _ = approve(id(1), "acme-prod")
    expect run_in("/work/acme/prod") == "acme-prod secret"
  })
}

test "production approvals end even if the lock was never reported" {
  with_both_approved(() => {
    if each(true, false) {
      unlock_screen()
    } else {
      kill()
      start([])
    }

    expect approved() == ["1 acme-dev"]
  })
}

test "a lock outlasts a power failure" {
  with_both_approved(() => {
    lock_screen()
    power_loss()
    start([])
    expect run_in("/work/acme") == "screen_locked"
  })
}

test "a repeated lock counts, and a repeated unlock doesn't undo it" {
  with_both_approved(() => {
    for action in ["lock", "unlock", "lock", "unlock"] {
      helper = client("helper").with_header("idempotency-key", action)
      expect helper.post("/screen/{action}", "").status() == 204
    }

    expect run_in("/work/acme") == "screen_locked"
  })
}

test "an approval that races with a lock doesn't outlast it" {
  with_clients(() => {
    _ = simulate(only: [], () => tasks.all(() => approve(id(1), "acme-prod"), () => lock_screen()))
    expect approved() == []
  })
}

test "whatever fails during a lock, production is shut after the unlock" {
  with_both_approved(() => {
    reply = simulate(() => client("helper").post("/screen/lock", ""))
    if reply.end is :status(204) { expect run_in("/work/acme") == "screen_locked" }
    unlock_screen()
    expect run_in("/work/acme/prod") == "approval_needed"
    expect run_in("/work/acme") == "acme-dev secret"
  })
}

test "a lock counts even if the disk was full when it came" {
  with_both_approved(() => {
    set_disk_fault(:full)
    expect client("helper").post("/screen/lock", "").status() == 507
    set_disk_fault(:ok)
    wait(10s)
    expect run_in("/work/acme/prod") == "screen_locked"
  })
}
