// Who may call each route, and what a restart leaves. model.tests compares the whole service with a
// plain model.
import server/scenarios { anonymous, kill, power_loss, set_disk_fault, start, wait }
import ./scene {
  answer, approve, approved, ask_for_dev, client, developer, report, shell, shown, with_clients,
  with_disk, with_shell_and_deploy,
}

with scenarios

test "each route is for one kind of caller" {
  with_clients(() => {
    for (allowed, method, path) in [
      ("developer", "GET", "/profiles"),
      ("developer", "PUT", "/profiles/acme-dev"),
      ("developer", "DELETE", "/profiles/acme-dev"),
      ("developer", "GET", "/profiles/acme-dev/credentials"),
      ("developer", "PUT", "/profiles/acme-dev/credentials/aws"),
      ("developer", "DELETE", "/profiles/acme-dev/credentials/aws"),
      ("developer", "GET", "/folders"),
      ("developer", "POST", "/folders"),
      ("developer", "DELETE", "/folders"),
      ("developer", "GET", "/processes"),
      ("developer", "GET", "/status"),
      ("developer", "POST", "/approvals"),
      ("developer", "DELETE", "/approvals"),
      ("developer", "DELETE", "/approvals/1/acme-dev"),
      ("developer", "POST", "/approvals/undo"),
      ("developer", "GET", "/requests"),
      ("developer", "POST", "/requests/1/approve"),
      ("developer", "POST", "/requests/1/deny"),
      ("helper", "POST", "/processes/events"),
      ("helper", "DELETE", "/processes"),
      ("helper", "POST", "/screen/lock"),
      ("helper", "POST", "/screen/unlock"),
      ("tool", "POST", "/loans"),
    ] {
      expect anonymous().call(method, path, "").status() == 401
      expect client("stranger").call(method, path, "").status() == 401
      for name in ["developer", "helper", "tool"] {
        status = client(name).call(method, path, "").status()
        expect status != 401 and (status == 403) == (name != allowed)
      }
    }
  })
}

test "a restart ends every approval, and the helper is silent until it calls" {
  with_shell_and_deploy(() => {
    if each(true, false) { kill() }
    start([])
    expect answer(ask_for_dev()) == "403 approval_needed"
    expect approved() == [] and shown("helper_silent") == "true"

    expect approve(shell, "acme-dev").status() == 201
    expect answer(ask_for_dev()) == "200 acme-dev secret"
    expect answer(approve(shell, "acme-prod")) == "409 helper_silent"
    report([])
    expect approve(shell, "acme-prod").status() == 201
  })
}

fn stored_lists() -> List<Text> {
  paths = ["/profiles", "/profiles/acme-dev/credentials", "/folders", "/processes"]
  paths.map(path => developer().get(path).json_at("items"))
}

test "whatever fails during a restart, the approvals are gone and the rest is kept" {
  set_time_limit(120s)
  with_shell_and_deploy(() => {
    before = stored_lists()
    if each(true, false) { power_loss() }
    simulate(() => start([]))
    expect approved() == [] and answer(ask_for_dev()) == "403 approval_needed"
    expect stored_lists() == before
  })
}

test "a restart ends every approval, even if the disk is full and then fails" {
  with_shell_and_deploy(() => {
    kill()
    with_disk(:full, () => {
      start([])
      expect approved() == []
      expect ask_for_dev().status() == 507
      if each(true, false) {
        set_disk_fault(:error)
        wait(10s)
      }
    })

    expect approved() == [] and answer(ask_for_dev()) == "403 approval_needed"
  })
}
