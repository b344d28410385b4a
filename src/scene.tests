// What the scenes share. They run the real server on a simulated network, disk and clock.
import json
import server/scenarios { Reply, TestClient, as_user }
import ./main

fn token(name: Str) -> Text { "{name}-token-0123456789abcdef" }

pub fn with_server(scene: fn()) {
  tokens = ["developer", "helper", "tool"].map(name => "{name}:{token(name)}").join(",")
  scenarios.run(main.main, settings: ["TOKENS={tokens}", "SECRETS_KEY={"k".repeat(32)}"], scene)
}

pub fn client(name: Str) -> TestClient {
  as_user(name).with_header("authorization", "Bearer {token(name)}")
}

pub fn developer() -> TestClient { client("developer") }

pub fn put_profile(name: Str, owner: Str, production: Bool = false) -> Reply {
  body = json.object().put("client", owner).put("production", production).finish()
  developer().put("/profiles/{name}", body)
}

pub fn add_folder(folder: Str, profile: Str) -> Reply {
  developer().post("/folders", json.object().put("folder", folder).put("profile", profile).finish())
}

pub fn put_credential(profile: Str, name: Str, secret: Str) -> Reply {
  body = json.object().put("secret", secret).finish()
  developer().put("/profiles/{profile}/credentials/{name}", body)
}
