// The developer's routes for the credentials in a profile. None of them shows a secret.
import error
import json { Json }
import server/http { Later, Request, Response, WithSlashes }
import server/verbs { Verbs }
import ./callers { Developer }
import ./pages { Page, Wanted }
import ./profiles
import ./secrets
import ./state { database, Name }

pub fn add_routes(edit router: http.Router<Text>) {
  router.read("GET /profiles/:profile/credentials", list)
  router.write("DELETE /profiles/:profile/credentials/:name", remove)

  // `sensitive` keeps a hash of the secret out of the store. JSON may take six bytes for each of
  // the secret's.
  router.with(http.Options { sensitive: true, max_body: 8 * max_secret_bytes }, group => {
    // The star lets `profiles.read_name` refuse a slash itself.
    group.write("PUT /profiles/:profile/credentials/:name*", put)
  })
}

fn list(_: Developer, request: Request, profile: Name, wanted: Wanted) -> Page<Text> {
  database.read(request, state => {
    _ = profiles.named(state, profile)
    credentials = state.credentials.all().under(profile)
    pages.of(credentials.page(wanted.from, wanted.limit, (key, _) => copy key.1))
  })
}

const max_secret_bytes = 32_768
type Secret = Text where 1 <= it.size <= max_secret_bytes
data NewCredential is Json { secret: Secret }

fn put(
  developer: Developer,
  request: Request,
  profile: Later<Name>,
  name: WithSlashes,
  body: Later<NewCredential>,
) -> Response {
  own_name = profiles.read_name(name)
  profile_name = profile.read()
  sealed = secrets.seal(profile_name, own_name, body.read().secret)
  database.write(request, developer.caller, (state, _) => {
    _ = profiles.named(state, profile_name)
    state.credentials.put((profile_name, own_name), sealed)
    http.empty(204)
  })
}

fn remove(developer: Developer, request: Request, profile: Name, name: Name) -> Response {
  database.write(request, developer.caller, (state, _) => {
    if not state.credentials.has((profile, name)) { fail error.not_found() }
    state.credentials.remove((profile, name))
    http.empty(204)
  })
}
