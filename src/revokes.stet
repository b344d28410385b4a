// Revoking approvals. What the latest revoke removed is set aside, where it lends nothing, and
// whatever would have ended an approval still ends it there.
import error
import server/http { Request, Response }
import server/verbs { Verbs }
import ./approvals
import ./callers { Developer }
import ./idleness
import ./screen
import ./silence
import ./state { database, Name, Pid, State }

// Revokes the approvals that have these keys. Unless there are none, that's now the latest revoke.
fn set_aside(edit state: State, keys: [(Pid, Text)]) {
  if keys.is_empty() { return }
  state.revoked.clear()
  for key in keys {
    state.revoked.put(key, state.approvals.get(key) else panic("the caller has just found it"))
  }

  for key in keys { state.approvals.remove(key) }
}

pub fn add_routes(edit router: http.Router<Text>) {
  router.write("DELETE /approvals/:pid/:profile", revoke)
  router.write("DELETE /approvals", revoke_all)
}

fn revoke(developer: Developer, request: Request, pid: Pid, profile: Name) -> Response {
  clock = idleness.read_clock()
  spell = silence.current_spell()
  database.write(request, developer.caller, (state, tx) => {
    callers.confirm(tx, "developer")
    tx.allow_when_full()
    idleness.catch_up(edit state, clock, spell, tx.now)
    if not state.approvals.has((pid, profile)) { fail error.not_found() }
    set_aside(edit state, [(pid, Text(profile))])
    http.empty(204)
  })
}

fn revoke_all(developer: Developer, request: Request) -> Response {
  clock = idleness.read_clock()
  spell = silence.current_spell()
  has_unsaved_lock = screen.has_unsaved_lock()
  database.write(request, developer.caller, (state, tx) => {
    callers.confirm(tx, "developer")
    tx.allow_when_full()

    // Those that have already ended mustn't make this count as a revoke.
    idleness.catch_up(edit state, clock, spell, tx.now)
    if has_unsaved_lock { approvals.end_production(edit state) }
    set_aside(edit state, state.approvals.all().keys())
    http.empty(204)
  })
}
