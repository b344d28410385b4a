import server/scenarios { checkpoint, count_writes_containing, stored_rows }
import ./scene { answer, client, developer, put_credential, put_profile, with_clients, with_server }

with scenarios

test "a profile lists the names of its own credentials" {
  with_server(() => {
    for profile in ["acme", "acme-2"] { _ = put_profile(profile, "acme") }
    expect put_credential("acme", "aws", "one").status() == 204
    _ = put_credential("acme", "npm", "two")
    _ = put_credential("acme-2", "ssh", "three")
    expect developer().get("/profiles/acme/credentials").json_at("items") == `["aws","npm"]`

    expect developer().delete("/profiles/acme/credentials/aws").status() == 204
    expect developer().delete("/profiles/acme/credentials/ssh").status() == 404
    expect developer().get("/profiles/acme/credentials").json_at("items") == `["npm"]`
  })
}

test "a credential needs a profile, and a secret of 1 to 32,768 bytes" {
  with_server(() => {
    expect put_credential("acme", "aws", "one").text_at("error") == "unknown_profile"
    _ = put_profile("acme", "acme")
    expect put_credential("acme", "aws", "").status() == 400
    expect put_credential("acme", "aws", "\u{1}".repeat(32_768)).status() == 204
    expect put_credential("acme", "aws", "a".repeat(32_769)).status() == 400
  })
}

test "a secret is neither logged nor written to disk as it is" {
  with_server(() => {
    since = checkpoint()
    _ = put_credential("acme", "deploy-key", "hunter2-hunter2")
    _ = put_profile("acme", "acme")
    _ = put_credential("acme", "deploy-key", "hunter2-hunter2")
    expect count_writes_containing("deploy-key") > 0
    expect count_writes_containing("hunter2") == 0
    expect since.places_reached("hunter2").is_empty()
  })
}

test "a PUT whose own name isn't allowed is told what a name may be, and stores nothing" {
  (path, body) = each(
    ("/profiles/acme-dev/credentials/github.com", `{"secret":"s"}`),
    ("/profiles/acme-dev/credentials/{"a".repeat(101)}", `{"secret":"s"}`),
    ("/profiles/nope/credentials/github.com", `{"secret":"s"}`),
    ("/profiles/acme.dev", `{"client":"acme","production":false}`),
  )

  with_clients(() => {
    before = stored_rows("profiles") + stored_rows("credentials")
    refusal = developer().put(path, body)
    expect answer(refusal) == "400 bad_request" and refusal.text_at("field") == "name"
    expect refusal.text_at("message").contains("1 to 100 letters, digits, dashes or underscores")
    expect answer(client("tool").put(path, body)) == "403 forbidden"
    expect stored_rows("profiles") + stored_rows("credentials") == before
  })
}

test "any other name in a path that isn't allowed is missing" {
  with_clients(() => {
    expect put_credential("acme-dev", "github-com", "s").status() == 204
    for reply in [
      developer().delete("/profiles/acme-dev/credentials/github.com"),
      developer().delete("/profiles/acme.dev"),
      put_credential("acme.dev", "aws", each("s", "")),
    ] {
      expect answer(reply) == "404 not_found"
    }
  })
}

type Letter = Char where it is 'a' | 'Z' | '7' | '-' | '_' | '.' | ' ' | '/' | '%' | '@' | 'é'
type Letters = List<Letter> where not it.is_empty()

fn compare_with_body(name: Str) {
  with_clients(() => {
    in_body = put_profile("new", name)
    in_path = name.percent_encode()
    if in_body.status() == 200 {
      expect put_profile(in_path, "acme").status() == 200
      expect put_credential(in_path, in_path, "s").status() == 204
      return
    }

    // Its own name comes first, even if the profile or the body is bad too.
    for reply in [
      put_profile(in_path, "acme"),
      put_profile(in_path, ""),
      put_credential("acme-dev", in_path, "s"),
      put_credential("acme-dev", in_path, ""),
      put_credential("nope", in_path, "s"),
      put_credential("acme.dev", in_path, "s"),
    ] {
      if name.split('/').any(part => part is "." | "..") {
        expect answer(reply) == "400 odd_path"  // The server library refuses it before any route.
      } else {
        expect reply.status() == 400 and reply.body == in_body.body.replace("client", "name")
      }
    }
  })
}

test "a PUT's own name is allowed or refused just as one in a body is" (letters: Letters) {
  set_time_limit(120s)
  compare_with_body(letters.map(letter => "{letter}").join(""))
}

test "a PUT's own name may have 100 letters, and no slash" {
  compare_with_body(each("x".repeat(100), "x".repeat(101), "prod/aws", "x/.", ".."))
}
