import server/scenarios
import ./scene { deploy, developer, put_profile, report, shell, starts, with_server }

with scenarios

test "profiles and processes are listed in pages of 1 to 1,000" {
  (path, field, first_value, last_value) =
    each(("/profiles", "name", `"acme-dev"`, `"acme-prod"`), ("/processes", "pid", "40", "41"))

  with_server(() => {
    _ = put_profile("acme-dev", "acme")
    _ = put_profile("acme-prod", "acme", production: true)
    report([starts(shell), starts(deploy, shell, "/work/acme/prod")])

    first = developer().get("{path}?limit=1")
    expect first.int_at("items.size") == 1 and first.json_at("items.0.{field}") == first_value
    last = developer().get("{path}?limit=1&from={first.text_at("next").percent_encode()}")
    expect last.int_at("items.size") == 1 and last.json_at("items.0.{field}") == last_value
    expect last.json_at("next") == "null"
    for limit in [0, 1001] {
      expect developer().get("{path}?limit={limit}").status() == 400
    }
  })
}
