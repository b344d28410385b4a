// The developer's routes for profiles.
import error
import json { Json }
import server/http { Later, Request, Response, WithSlashes }
import server/verbs { Verbs }
import ./approvals
import ./callers { Developer }
import ./pages { Page, Wanted }
import ./requests
import ./state { database, Name, Profile, State }

pub fn named(state: State, name: Str) -> Profile {
  state.profiles.get(name)
    else fail error.new(404, "There's no such profile.", code: "unknown_profile")
}

// Reads the name that a PUT gives to a profile or a credential, so that a bad one gets a 400 that
// says what a name may be. The library would answer first if the route took a plain `:name`, with
// 404 for one that isn't a `Name`, and with `odd_path` for one that has a slash sent as %2F. Only
// `:name*` and `WithSlashes` let both through. Read the other inputs later, so that this refusal
// comes first.
pub fn read_name(sent: WithSlashes) -> Name {
  error.check_field(
    "name",
    Name.of(sent.text),
    "must be 1 to 100 letters, digits, dashes or underscores",
  )
}

pub fn add_routes(edit router: http.Router<Text>) {
  router.read("GET /profiles", list)
  router.write("PUT /profiles/:name*", put)  // The star lets `read_name` refuse a slash itself.
  router.write("DELETE /profiles/:name", remove)
}

type IdleSeconds = Int where 1 <= it <= 365 * 86_400
data NewProfile is Json { client: Name, production: Bool, idle_seconds: IdleSeconds = 900 }
pub data ProfileView is Json { name: Text, client: Text, production: Bool, idle_seconds: Int }

fn view(name: Str, profile: Profile) -> ProfileView {
  ProfileView {
    name,
    client: profile.client,
    production: profile.is_production,
    idle_seconds: profile.idle_time.seconds(),
  }
}

fn list(_: Developer, request: Request, wanted: Wanted) -> Page<ProfileView> {
  database.read(request, state => page(state, wanted))
}

pub fn page(state: State, wanted: Wanted) -> Page<ProfileView> {
  pages.of(
    state.profiles.all().page(wanted.from, wanted.limit, (name, profile) => view(name, profile))
  )
}

fn put(
  developer: Developer,
  request: Request,
  name: WithSlashes,
  body: Later<NewProfile>,
) -> Response {
  own_name = read_name(name)
  new = body.read()
  profile = Profile {
    client: new.client,
    is_production: new.production,
    idle_time: Duration.from_seconds(new.idle_seconds),
  }

  database.write(request, developer.caller, (state, _) => {
    if state.profiles.get(own_name) is some(earlier) and earlier != profile {
      if earlier.client != profile.client {
        fail error.conflict("That profile belongs to another client.", code: "other_client")
      }

      approvals.end_for_profile(edit state, own_name)  // They were given on other terms.
      requests.end_for_profile(edit state, own_name)
    }

    state.profiles.put(own_name, profile)
    http.json_of(200, view(own_name, profile))
  })
}

fn remove(developer: Developer, request: Request, name: Name) -> Response {
  database.write(request, developer.caller, (state, _) => {
    _ = named(state, name)

    // Dropping its folders would quietly hand them to the profile of a folder further out.
    if state.folders.count_by(it => it.profile, name) > 0 {
      fail error.conflict("Remove that profile's folders first.", code: "in_use")
    }

    approvals.end_for_profile(edit state, name)
    requests.end_for_profile(edit state, name)
    _ = state.credentials.remove_range(:under(name))
    state.profiles.remove(name)
    http.empty(204)
  })
}
