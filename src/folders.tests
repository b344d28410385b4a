import server/scenarios
import ./scene { add_folder, developer, put_profile, with_server }

fn profile_for(path: Str) -> Text {
  var state = State {}
  state.folders.put("/work/", "personal")
  state.folders.put("/work/acme/", "acme-dev")
  state.folders.put("/work/acme/infra/prod/", "acme-prod")
  state.folders.put("/work/café/", "cafe")
  state.folders.put("/work/Twin/", "upper")
  state.folders.put("/work/twin/", "lower")
  nearest(state, read_folder(path)).profile
}

test "the nearest configured folder decides" {
  expect profile_for("/work/acme") == "acme-dev"
  expect profile_for("/work/acme/infra") == "acme-dev"
  expect profile_for("/work/acme/infra/prod/db") == "acme-prod"
  expect profile_for("/work/acme-old") == "personal"
  expect profile_for("/work/acme/../other") == "personal"
  expect profile_for(each("/", "/workshop", "/tmp/work/acme")) fails Mismatch.unconfigured
}

test "a folder that's only configured in another spelling doesn't get the profile further out" {
  expect profile_for(each("/work/ACME/src", "/work/cafe\u{301}")) fails Mismatch.spelled_differently
  expect profile_for(each("/work/acme/INFRA/prod", "/WORK/acme")) fails Mismatch.spelled_differently
  expect profile_for("/work/acme/INFRA") == "acme-dev"
  expect profile_for("/work/Twin") == "upper" and profile_for("/work/twin") == "lower"
}

test "a folder stays with its client until it's removed, however it's written" with scenarios {
  with_server(() => {
    _ = put_profile("acme-dev", "acme")
    _ = put_profile("acme-test", "acme")
    _ = put_profile("globex-dev", "globex")
    expect add_folder("/work//acme/.", "acme-dev").text_at("folder") == "/work/acme/"
    expect add_folder("/work/x/../acme", "globex-dev").text_at("error") == "other_client"
    expect add_folder("/work/acme", "acme-test").status() == 200
    expect developer().get("/folders").json_at("items")
      == `[{"folder":"/work/acme/","profile":"acme-test"}]`

    expect developer().delete("/folders?folder=/work/./acme").status() == 204
    expect developer().delete("/folders?folder=/work/acme").status() == 404
    expect add_folder("/work/acme", "globex-dev").status() == 200
  })
}

test "a folder needs an absolute path and a profile that exists" with scenarios {
  with_server(() => {
    _ = put_profile("acme-dev", "acme")
    expect add_folder("~/acme", "acme-dev").text_at("field") == "folder"
    expect add_folder("/work/acme", "nobody").text_at("error") == "unknown_profile"
  })
}

test "folders are listed in pages" with scenarios {
  with_server(() => {
    _ = put_profile("acme-dev", "acme")
    for folder in ["/a", "/b"] { _ = add_folder(folder, "acme-dev") }
    next = developer().get("/folders?limit=1").text_at("next")
    last = developer().get("/folders?limit=1&from={next}")
    expect last.text_at("items.0.folder") == "/b/" and last.json_at("next") == "null"
  })
}

test "a folder with the longest path can be configured" with scenarios {
  with_server(() => {
    _ = put_profile("acme-dev", "acme")
    expect add_folder("/" + "a".repeat(4094), "acme-dev").status() == 200
  })
}
