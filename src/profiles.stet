// The developer's routes for profiles.
import error
import json { Json }
import server/http { Request, Response }
import server/verbs { Verbs }
import ./callers { Developer }
import ./state { database, Name, Profile }

pub fn add_routes(edit router: http.Router<Text>) { router.write("PUT /profiles/:name", put) }

data NewProfile is Json { client: Name, production: Bool }
data ProfileView is Json { name: Text, client: Text, production: Bool }

fn view(name: Str, profile: Profile) -> ProfileView {
  ProfileView { name, client: profile.client, production: profile.is_production }
}

fn put(developer: Developer, request: Request, name: Name, new: NewProfile) -> Response {
  profile = Profile { client: new.client, is_production: new.production }
  database.write(request, developer.caller, (state, _) => {
    if state.profiles.get(name) is some(earlier) and earlier.client != profile.client {
      fail error.conflict("That profile belongs to another client.", code: "other_client")
    }

    state.profiles.put(name, profile)
    http.json_of(200, view(name, profile))
  })
}
