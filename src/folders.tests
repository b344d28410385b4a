import server/saved_state
import server/scenarios
import ./scene {
  add_folder, approve, developer, id, put_profile, run_in, with_clients, with_server,
}
import ./state { Profile }

fn profile_for(path: Str) -> Text {
  var state = State {}
  state.folders.put("/work/", "personal")
  state.folders.put("/work/acme/", "acme-dev")
  state.folders.put("/work/acme/infra/prod/", "acme-prod")
  state.folders.put("/work/café/", "cafe")
  state.folders.put("/work/Twin/", "upper")
  state.folders.put("/work/twin/", "lower")
  nearest(state, read_folder(path)).profile
}

test "the nearest configured folder decides" {
  expect profile_for("/work/acme") == "acme-dev"
  expect profile_for("/work/acme/infra") == "acme-dev"
  expect profile_for("/work/acme/infra/prod/db") == "acme-prod"
  expect profile_for("/work/acme-old") == "personal"
  expect profile_for("/work/acme/../other") == "personal"
  expect profile_for(each("/", "/workshop", "/tmp/work/acme")) fails Mismatch.unconfigured
}

test "a folder that's only configured in another spelling doesn't get the profile further out" {
  expect profile_for(each("/work/ACME/src", "/work/cafe\u{301}")) fails Mismatch.spelled_differently
  expect profile_for(each("/work/acme/INFRA/prod", "/WORK/acme")) fails Mismatch.spelled_differently
  expect profile_for("/work/acme/INFRA") == "acme-dev"
  expect profile_for("/work/Twin") == "upper" and profile_for("/work/twin") == "lower"
}

test "a folder stays with its client until it's removed, however it's written" with scenarios {
  with_server(() => {
    _ = put_profile("acme-dev", "acme")
    _ = put_profile("acme-test", "acme")
    _ = put_profile("globex-dev", "globex")
    expect add_folder("/work//acme/.", "acme-dev").text_at("folder") == "/work/acme/"
    expect add_folder("/work/x/../acme", "globex-dev").text_at("error") == "other_client"
    expect add_folder("/work/acme", "acme-test").status() == 200
    expect developer().get("/folders").json_at("items")
      == `[{"folder":"/work/acme/","profile":"acme-test"}]`

    expect developer().delete("/folders?folder=/work/./acme").status() == 204
    expect developer().delete("/folders?folder=/work/acme").status() == 404
    expect add_folder("/work/acme", "globex-dev").status() == 200
  })
}

test "a folder stays with its client until every spelling of it is removed" with scenarios {
  with_clients(() => {
    before = developer().get("/folders").body
    refusal = add_folder("/work/./ACME/", "globex-dev")
    expect refusal.status() == 409 and refusal.text_at("error") == "other_client"
    expect developer().get("/folders").body == before

    expect add_folder("/work/ACME", "acme-prod").status() == 200
    expect developer().delete("/folders?folder=/work/acme").status() == 204
    expect add_folder("/work/acme", "globex-dev").status() == 409
    expect developer().delete("/folders?folder=/work/ACME").status() == 204
    expect add_folder("/work/acme", "globex-dev").status() == 200
  })
}

test "an accent's encoding is only a spelling, but the accent and the whole path count"
    with scenarios {
  with_clients(() => {
    expect add_folder("/work/caf\u{e9}", "acme-dev").status() == 200
    expect add_folder("/work/cafe\u{301}", "globex-dev").status() == 409
    for folder in ["/work/cafe", "/work/ACME/vendor"] {
      expect add_folder(folder, "globex-dev").status() == 200
    }
  })
}

test "two clients' spellings that are already stored stay until one is removed" {
  var before = State {}
  for (client, folder) in [("acme", "/work/acme/"), ("globex", "/work/ACME/")] {
    before.profiles.put(client, Profile {
      client: Name(client),
      is_production: false,
      idle_time: 15m,
    })

    before.folders.put(folder, Name(client))
  }

  var after = copy before
  for folder in ["/work/acme/", "/work/ACME/", "/work/Acme/"] {
    expect assign(edit after, folder, each("acme", "globex")) fails error.Error { status: 409, .. }
  }

  assign(edit after, "/work/other/", "acme")
  expect nearest(after, read_folder("/work/acme")).profile == "acme"
  expect nearest(after, read_folder("/work/ACME")).profile == "globex"

  if each(true, false) {
    after.folders.remove("/work/ACME/")
    assign(edit after, "/work/Acme/", "acme")
  }

  var tx = saved_state.fake_tx("developer", Moment.epoch())
  saved_state.run_rules(before, after, edit tx)
  expect tx.broken_rule is none
}

test "a folder needs an absolute path and a profile that exists" with scenarios {
  with_server(() => {
    _ = put_profile("acme-dev", "acme")
    expect add_folder("~/acme", "acme-dev").text_at("field") == "folder"
    expect add_folder("/work/acme", "nobody").text_at("error") == "unknown_profile"
  })
}

test "folders are listed in pages" with scenarios {
  with_server(() => {
    _ = put_profile("acme-dev", "acme")
    for folder in ["/a", "/b"] { _ = add_folder(folder, "acme-dev") }
    next = developer().get("/folders?limit=1").text_at("next")
    last = developer().get("/folders?limit=1&from={next}")
    expect last.text_at("items.0.folder") == "/b/" and last.json_at("next") == "null"
  })
}

test "a folder with the longest path can be configured" with scenarios {
  with_server(() => {
    _ = put_profile("acme-dev", "acme")
    expect add_folder("/" + "a".repeat(4094), "acme-dev").status() == 200
  })
}

// Some letters grow when their case is folded or their accents are split off.
table Letter | written: Str {
  plain      | "a"
  control    | "\u{1}"
  accented   | "É"
  greek      | "\u{390}"
  hangul     | "\u{d55c}"
  note       | "\u{1d160}"
}

type PathSize = Int where 10 <= it <= 4096

// Takes two folders that differ only at their ends through all that's done with a folder.
fn use_long_folders(letter: Letter, size: PathSize) {
  outer = "/" + letter.written.repeat((size - 6) / letter.written.size)
  with_clients(() => {
    expect add_folder("{outer}/a", "acme-dev").status() == 200
    expect add_folder("{outer}/g", "globex-dev").status() == 200
    expect add_folder("{outer}/A", "globex-dev").status() == 409
    for profile in ["acme-dev", "globex-dev"] { _ = approve(id(1), profile) }
    expect run_in("{outer}/a/x") == "acme-dev secret"
    expect run_in("{outer}/g/x") == "globex-dev secret"
    expect run_in("{outer}/G/x") == "folder_spelling"
    expect run_in("{outer}/z/x") == "no_profile"

    var listed = List<Text>(), from = ""
    loop {
      reply = developer().get("/folders?limit=1&from={from.percent_encode()}")
      listed.push(reply.text_at("items.0.folder"))
      if reply.json_at("next") == "null" { break }
      from = reply.text_at("next")
    }

    expect listed.size == 5 and listed.has("{outer}/a/") and listed.has("{outer}/g/")
    expect developer().delete("/folders?folder={outer.percent_encode()}/a").status() == 204
    expect run_in("{outer}/a/x") == "no_profile"
  })
}

test "a folder of any length and letters works" (letter: Letter, size: PathSize) with scenarios {
  set_time_limit(120s)
  use_long_folders(letter, size)
}

test "the longest folders work, in each kind of letter" with scenarios {
  use_long_folders(each(Letter.all), 4096)
}
