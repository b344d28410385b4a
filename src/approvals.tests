import server/scenarios
import ./scene {
  approve, approved, client, developer, exits, id, moves, put_profile, report, starts, with_server,
}
import ./state { Profile }

with scenarios

// Shell 1 has approvals for both profiles, and shell 2 for one.
fn with_two_shells_and_no_folders(play: fn()) {
  with_server(() => {
    _ = put_profile("dev", "acme")
    _ = put_profile("prod", "acme", production: true)
    report([starts(id(1)), starts(id(2))])
    expect approve(id(1), "dev").status() == 201
    _ = approve(id(1), "prod")
    _ = approve(id(2), "dev")
    play()
  })
}

test "the status says where an approval came from" {
  with_two_shells_and_no_folders(() => {
    report([moves(id(1), "/tmp")])
    status = developer().get("/status")
    expect status.text_at("approvals.1.client") == "acme"
    expect status.json_at("approvals.1.production") == "true"
    expect status.json_at("approvals.1.inheritable") == "true"
    expect status.json_at("approvals.1.origin.process") == `{"pid":1,"started":1}`
    expect status.text_at("approvals.1.origin.program") == "zsh"
    expect status.text_at("approvals.1.origin.folder") == "/work/acme/"
    expect status.text_at("approvals.1.origin.reason") == "ticket 12"
    expect status.json_at("approvals.1.origin.request") == "null"
    expect status.text_at("approvals.1.origin.at").starts_with("2027-03-01T09:00")
  })
}

test "an approval needs a running process and a profile" {
  with_two_shells_and_no_folders(() => {
    expect approve(each(id(3), id(1, started: 2)), "dev").text_at("error") == "unknown_process"
    expect approve(id(1), "other").text_at("error") == "unknown_profile"
  })
}

test "approvals end when their process exits, or its number is used again" {
  with_two_shells_and_no_folders(() => {
    report([each(exits(id(1)), starts(id(1, started: 2)), starts(id(1)))])
    expect approved() == ["2 dev"]
    _ = client("helper").delete("/processes")
    expect approved() == []
  })
}

test "approvals end when their profile is changed or removed" {
  with_two_shells_and_no_folders(() => {
    _ = put_profile("dev", "acme")
    expect approved() == ["1 dev", "1 prod", "2 dev"]
    _ = put_profile("dev", "acme", production: true)
    expect approved() == ["1 prod"]
    _ = developer().delete("/profiles/prod")
    expect approved() == []
  })
}

test "the developer revokes one approval, or all" {
  with_two_shells_and_no_folders(() => {
    expect developer().delete("/approvals/1/dev").status() == 204
    expect developer().delete("/approvals/1/dev").status() == 404
    expect approved() == ["1 prod", "2 dev"]
    expect developer().delete("/approvals").status() == 204
    expect approved() == []
  })
}

test "at the limit, an approval can be renewed but not added" {
  var state = State {}
  state.profiles.put("dev", Profile { client: "acme", is_production: false, idle_time: 15m })
  for pid in 0..=1000 {
    processes.apply(edit state, starts(id(pid)))
    new = NewApproval { process: id(pid), profile: "dev", inheritable: true }
    if pid < 1000 {
      _ = give(edit state, new, Moment.epoch())
    } else {
      expect give(edit state, new, Moment.epoch()) fails error.Error { status: 409, .. }
      _ = give(edit state, NewApproval { ..new, process: id(0) }, Moment.epoch())
    }
  }
}
