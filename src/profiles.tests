import server/scenarios { anonymous, kill, start }
import ./scene { add_folder, client, put_credential, developer, put_profile, with_server }

with scenarios

test "a profile stays with its client, even after a crash" {
  with_server(() => {
    expect put_profile("acme-dev", "acme").text_at("client") == "acme"
    kill()
    start([])
    expect put_profile("acme-dev", "globex").text_at("error") == "other_client"
    expect put_profile("acme-dev", "acme", production: true).json_at("production") == "true"
  })
}

test "a profile needs a plain name, and has to say whether it's for production" {
  with_server(() => {
    expect put_profile("a%20b", "acme").status() == 400
    expect put_profile("acme-dev", "").status() == 400
    expect developer().put("/profiles/acme-dev", `{"client":"acme"}`).status() == 400
  })
}

test "only the developer sets up profiles" {
  with_server(() => {
    body = `{"client":"acme","production":false}`
    expect anonymous().put("/profiles/acme-dev", body).status() == 401
    expect client(each("helper", "tool")).put("/profiles/acme-dev", body).status() == 403
  })
}

test "a profile is removed after its folders, and its credentials go with it" {
  with_server(() => {
    _ = put_profile("dev", "acme")
    _ = put_credential("dev", "aws", "acme's key")
    _ = add_folder("/work/acme", "dev")
    expect developer().delete("/profiles/dev").text_at("error") == "in_use"

    _ = developer().delete("/folders?folder=/work/acme")
    expect developer().delete("/profiles/dev").status() == 204
    expect developer().get("/profiles").int_at("items.size") == 0

    _ = put_profile("dev", "globex")
    expect developer().get("/profiles").text_at("items.0.client") == "globex"
    expect developer().get("/profiles/dev/credentials").int_at("items.size") == 0
  })
}

test "an idle time is a second to a year" {
  with_server(() => {
    for (seconds, status) in [(0, 400), (1, 200), (31_536_000, 200), (31_536_001, 400)] {
      terms = json.object().put("client", "acme").put("production", false)
      body = terms.put("idle_seconds", seconds).finish()
      expect developer().put("/profiles/acme-dev", body).status() == status
    }
  })
}
