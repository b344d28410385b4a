// The folders that the developer has given a profile, and which of them decides for a path.
import error
import json { Json }
import server/http { Request, Response }
import server/verbs { Verbs }
import ./callers { Developer }
import ./pages { Page, Wanted }
import ./paths { Folder }
import ./profiles
import ./state { database, Name, State }

// The configured folder that decides for a path.
pub data Match is Json { folder: Text, profile: Text }

pub type Mismatch = unconfigured | spelled_differently

// Whether `outer` is configured, has `folder` within it, and no nearer folder does both.
spec fn is_nearest(state: State, folder: Folder, outer: Str) -> Bool {
  state.folders.row(outer) is not none
    and paths.is_within(Text(folder), outer)
    and every other: Text {
      if state.folders.row(other) is not none and paths.is_within(Text(folder), other) {
        other.size <= outer.size
      }
    }
}

// Whether a folder is configured under this path, or under one that has the same look.
pub spec fn looks_configured(state: State, path: Str) -> Bool {
  any configured: Text {
    state.folders.row(configured) is not none and paths.look_of(configured) == paths.look_of(path)
  }
}

// Whether `outer` is the nearest configured folder, and nothing nearer even looks like one.
pub spec fn decides(state: State, folder: Folder, outer: Str) -> Bool {
  is_nearest(state, folder, outer) and every path: Text {
    if paths.is_within(Text(folder), path) and path.size > outer.size {
      not looks_configured(state, path)
    }
  }
}

// Finds the nearest configured folder that's `folder` or has it inside.
//
// On some disks /work/Acme and /work/acme are one folder, and on others they're two. So this stops
// at a folder that's only configured in another case. To go on would risk giving it the credentials
// of the client whose folder is further out.
pub fn nearest(state: State, folder: Folder) -> Match {
  claim if succeeds { state.folders.row(result.folder) == result.profile }

  // It finds the nearest. It never goes on past a folder that's configured in another spelling, and
  // stops at no other.
  claim if succeeds { decides(state, folder, result.folder) }
  claim every outer: Text {
    if decides(state, folder, outer) { succeeds and result.folder == outer }
  }

  claim (fails Mismatch.unconfigured) == every path: Text {
    if paths.is_within(Text(folder), path) { not looks_configured(state, path) }
  }

  for path in paths.outward(Text(folder)) {
    if state.folders.get(path) is some(profile) { return Match { folder: path, profile } }
    if has_look_of(state, path) { fail Mismatch.spelled_differently }
  }

  fail Mismatch.unconfigured
}

fn has_look_of(state: State, path: Str) -> Bool {
  claim result == looks_configured(state, path)

  state.folders.count_by(it => it.look, paths.look_of(path)) > 0
}

// Gives a folder, by its normal path, to a profile.
fn assign(edit state: State, folder: Str, name: Name) {
  // It's refused just when there's no such profile, or another client has it in any spelling.
  claim succeeds
    == ((old state).profiles.row(name) is some(wanted) and every other: Text {
      if paths.look_of(other) == paths.look_of(folder)
          and (old state).folders.row(other) is not none {
        (old state).client_of(other) == wanted.client
      }
    })

  claim if succeeds {
    state.folders.row(folder) == name and state.folders.differs_only_at((old state).folders, folder)
  }

  profile = profiles.named(state, name)
  spellings = state.folders.all_with_key(it => it.look, paths.look_of(folder)).keys()
  if spellings.any(other => state.client_of(other) != profile.client) {
    fail error.conflict("That folder belongs to another client.", code: "other_client")
  }

  state.folders.put(folder, name)
}

// Reads the field "folder" of a request.
pub fn read_folder(path: Str) -> Folder {
  error.check_field("folder", paths.normalize(path), "must be an absolute path under 4,096 bytes")
}

pub fn add_routes(edit router: http.Router<Text>) {
  router.read("GET /folders", list)
  router.write("POST /folders", add)
  router.write("DELETE /folders", remove)
}

fn list(_: Developer, request: Request, wanted: Wanted) -> Page<Match> {
  database.read(request, state => page(state, wanted))
}

pub fn page(state: State, wanted: Wanted) -> Page<Match> {
  pages.of(state.folders.all()
    .page(wanted.from, wanted.limit, (folder, profile) => { Match { folder, profile } }))
}

data NewFolder is Json { folder: Text, profile: Name }

fn add(developer: Developer, request: Request, new: NewFolder) -> Response {
  folder = Text(read_folder(new.folder))
  database.write(request, developer.caller, (state, _) => {
    assign(edit state, folder, new.profile)
    http.json_of(200, Match { folder, profile: new.profile })
  })
}

data Which is http.Query { folder: Text }

fn remove(developer: Developer, request: Request, which: Which) -> Response {
  folder = Text(read_folder(which.folder))
  database.write(request, developer.caller, (state, _) => {
    if not state.folders.has(folder) { fail error.not_found() }
    state.folders.remove(folder)
    http.empty(204)
  })
}
