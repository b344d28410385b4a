// Compares the service with a plain model, on generated histories. The model is written from
// NOTES.md and README.md, and calls none of the service's code. It keeps every process that ever
// ran and every request that was ever opened, and knows each by its position in its list.
import json
import server/scenarios { Reply, kill, move_clock, power_loss, send_sigterm, start, wait }
import ./processes { Event, ProcessId }
import ./scene {
  add_folder, approve, approve_request, ask, client, deny_request, developer, exits, id, lines_of,
  lock_on_full_disk, lock_screen, moves, outcome, put_credential, report, starts, undo_revoke,
  unlock_screen, with_server,
}

with scenarios

table Place | path: Str {
  src       | "/work/acme/src"
  prod      | "/work//acme/prod/"
  globex    | "/work/acme/../globex"
  acme      | "/work/./acme"
  shouted   | "/work/acme/PROD"
  other     | "/work/acme-old"
  work      | "/work"
}

fn Place.outer(self) -> Place? {
  match self {
    :src | :prod | :shouted => Place.acme
    :globex | :acme | :other => Place.work
    :work => none
  }
}

type Which = dev | globex | prod
type Owner = acme | globex
type Credential = aws | npm

// A rest puts the date on by ten minutes, and an approval goes idle during the last of its `rests`.
// A pause is a rest that also lets a minute pass without a word from the helper. A nap puts the
// date on by two minutes, which a request outlasts.
type Rests = Int where 1 <= it <= 3
data Terms { owner: Owner, is_production: Bool = false, rests: Rests = 2 }

// Two start times are few enough that a number often comes back with the same one, which is the
// hardest case for telling processes apart.
type Number = Int where 1 <= it <= 4
type Started = Int where 1 <= it <= 2

// The latest process to have a number, or one with that number and the other start time.
type Who = latest(Number) | impostor(Number)

// 1 is the latest request to be opened, 2 the one before it, and so on. It may have ended.
type Recent = Int where 1 <= it <= 4

type Report =
  | spawn(Number, Started, Who, Place)
  | spawn_terminal(Number, Started, Who, Place)
  | quit(Who)
  | cd(Who, Place)

type Reports = List<Report> where it.size <= 3

type Stop = shutdown | crash | power_cut

type Action =
  | tell(Reports)
  | reset
  | allow(Who, Which, Bool)
  | accept(Recent)
  | deny(Recent)
  | revoke(Number, Which)
  | revoke_all
  | undo
  | set_profile(Which, Terms)
  | drop_profile(Which)
  | set_folder(Place, Which)
  | drop_folder(Place)
  | set_secret(Which, Credential)
  | drop_secret(Which, Credential)
  | borrow(Who, Place, Credential)
  | borrow_all
  | lock
  | lock_on_full_disk
  | unlock
  | nap
  | rest
  | pause
  | restart(Stop)
  | swap_key

type Actions = List<Action> where it.size <= 24

data Ran { id: ProcessId, parent: Int?, place: Place, is_terminal: Bool, is_running: Bool = true }
data Stored { secret: Text, key: Text }

// One that the latest revoke removed stays in the list, so it ends as any other does.
data Allowed {
  holder: Int,
  profile: Which,
  is_inheritable: Bool,
  request: Text?,
  idle: Duration = 0s,
  is_revoked: Bool = false,
}

data Asked {
  id: Text,
  terminal: Int,
  profile: Which,
  count: Int = 0,
  latest: Text = "",  // the last loan's process number and credential
  age: Duration = 0s,
  is_denied: Bool = false,
  is_open: Bool = true,
}

data Model {
  profiles: Map<Which, Terms> = Map(),
  folders: Map<Place, Which> = Map(),
  secrets: Map<(Which, Credential), Stored> = Map(),
  key: Text = "k",  // the letter that SECRETS_KEY repeats
  secrets_set: Int = 0,
  ran: List<Ran> = [],
  allowed: List<Allowed> = [],
  asked: List<Asked> = [],
  is_locked: Bool = false,
  is_lock_saved: Bool = false,
  is_helper_silent: Bool = true,
  has_revoke: Bool = false,
}

fn Model.id_of(self, who: Who) -> ProcessId {
  match who {
    :latest(pid) => @ran.last_where(ran => ran.id.pid == pid)?.id else id(pid)
    :impostor(pid) => id(pid, 3 - @id_of(:latest(pid)).started)
  }
}

fn Model.running(self, process: ProcessId) -> Int? {
  @ran.find_where(ran => ran.id == process and ran.is_running)
}

fn Model.quit(edit self, process: ProcessId) {
  at = @running(process) else return
  @ran[at].is_running = false
  @allowed.retain(allowed => allowed.holder != at)
  @end_requests(asked => asked.terminal == at)
}

fn Model.end_requests(edit self, ends: fn(Asked) -> Bool) {
  for edit asked in @asked {
    if ends(asked) { asked.is_open = false }
  }
}

fn Model.end_all(edit self) {
  @allowed.clear()
  @end_requests(_ => true)
}

fn Model.start_again(edit self) {
  @is_helper_silent = true
  @is_locked = @is_lock_saved
  @end_all()
}

fn Model.pass(edit self, time: Duration) {
  for edit allowed in @allowed { allowed.idle += time }
  @allowed.retain(allowed => allowed.idle < 10m * @profiles[allowed.profile].rests - 5m)
  for edit asked in @asked { asked.age += time }
  @end_requests(asked => asked.age >= 5m)
}

// Returns the event that tells the service the same.
fn Model.hear(edit self, told: Report) -> Event {
  match told {
    :spawn(pid, started, who, place) | :spawn_terminal(pid, started, who, place) => {
      is_terminal = told is :spawn_terminal(_, _, _, _)
      parent = @id_of(who)
      @quit(@id_of(:latest(pid)))
      @ran.push(Ran { id: id(pid, started), parent: @running(parent), place, is_terminal })
      starts(id(pid, started), parent, place.path, terminal: is_terminal)
    }
    :quit(who) => {
      @quit(@id_of(who))
      exits(@id_of(who))
    }
    :cd(who, place) => {
      if @running(@id_of(who)) is some(at) { @ran[at].place = place }
      moves(@id_of(who), place.path)
    }
  }
}

fn Model.end_profile(edit self, which: Which) {
  @allowed.retain(it => it.profile != which)
  @end_requests(asked => asked.profile == which)
}

fn Model.end_production(edit self) {
  for which in Which.all {
    if @profiles.get(which)?.is_production == true { @allowed.retain(it => it.profile != which) }
  }
}

// Each of these returns the code of the error that the service should give, or else "".

fn Model.allow(
  edit self,
  process: ProcessId,
  profile: Which,
  is_inheritable: Bool,
  request: Text? = none,
) -> Text {
  if @is_locked { return "screen_locked" }
  if not @profiles.has(profile) { return "unknown_profile" }
  holder = @running(process) else return "unknown_process"
  if @is_helper_silent and @profiles[profile].is_production { return "helper_silent" }
  @allowed.retain(it => it.holder != holder or it.profile != profile)
  @allowed.push(Allowed { holder, profile, is_inheritable, request })
  if is_inheritable {
    @end_requests(asked => asked.terminal == holder and asked.profile == profile)
  }

  ""
}

fn Model.accept(edit self, request: Str) -> Text {
  if @is_locked { return "screen_locked" }
  asked = @asked.first_where(it => it.id == request and it.is_open) else return "unknown_request"
  @allow(@ran[asked.terminal].id, asked.profile, true, request)
}

fn Model.deny(edit self, request: Str) -> Text {
  edit asked =
    @asked.first_where(it => it.id == request and it.is_open) else return "unknown_request"
  if not asked.is_denied { asked.age = 0s }
  asked.is_denied = true
  ""
}

fn Model.revoke(edit self, is_meant: fn(Allowed) -> Bool) -> Text {
  if not @allowed.any(it => not it.is_revoked and is_meant(it)) { return "not_found" }
  @allowed.retain(it => not it.is_revoked)
  for edit allowed in @allowed { allowed.is_revoked = is_meant(allowed) }
  @has_revoke = true
  ""
}

fn Model.undo(edit self) -> Text {
  if @is_locked { return "screen_locked" }
  if not @has_revoke { return "nothing_to_undo" }
  for back in @allowed.filter(it => it.is_revoked and it.is_inheritable) {
    @end_requests(asked => asked.terminal == back.holder and asked.profile == back.profile)
  }

  for edit allowed in @allowed { allowed.is_revoked = false }
  @has_revoke = false
  ""
}

fn Model.set_profile(edit self, which: Which, terms: Terms) -> Text {
  earlier = @profiles.get(which) else terms
  if earlier.owner != terms.owner { return "other_client" }
  if earlier != terms { @end_profile(which) }
  @profiles[which] = terms
  ""
}

fn Model.drop_profile(edit self, which: Which) -> Text {
  if not @profiles.has(which) { return "unknown_profile" }
  if @folders.values().has(which) { return "in_use" }
  @end_profile(which)
  @secrets.retain((key, _) => key.0 != which)
  _ = @profiles.swap_remove(which)
  ""
}

fn Model.set_folder(edit self, place: Place, which: Which) -> Text {
  terms = @profiles.get(which) else return "unknown_profile"
  for taken, profile in @folders {
    is_same = taken == place or (taken is :prod | :shouted and place is :prod | :shouted)
    if is_same and @profiles[profile].owner != terms.owner { return "other_client" }
  }

  @folders[place] = which
  ""
}

// Returns the secret, or else the error's code and any request's id. `new_id` is for a request that
// it opens.
fn Model.borrow(
  edit self,
  process: ProcessId,
  place: Place,
  credential: Credential,
  new_id: Str,
) -> Text {
  if @is_locked { return "screen_locked" }
  asker = @running(process) else return "unknown_process"
  if @ran[asker].place != place { return "folder_mismatch" }

  var nearest = place
  while not @folders.has(nearest) {
    if nearest is :prod | :shouted and (@folders.has(:prod) or @folders.has(:shouted)) {
      return "folder_spelling"
    }

    nearest = nearest.outer() else return "no_profile"
  }

  profile = @folders[nearest]
  stored = @secrets.get((profile, credential)) else return "unknown_credential"
  var next: Int? = asker, marked: Int? = none
  while next is some(at) and @ran[at].is_running {
    for edit allowed in @allowed {
      if allowed.holder == at
          and not allowed.is_revoked
          and allowed.profile == profile
          and (at == asker or allowed.is_inheritable) {
        if stored.key != @key { return "secret_unreadable" }
        allowed.idle = 0s
        return stored.secret
      }
    }

    if marked is none and @ran[at].is_terminal { marked = at }
    next = @ran[at].parent
  }

  terminal = marked else asker
  at = @asked.find_where(it => it.is_open and it.terminal == terminal and it.profile == profile)
    else @asked.size
  if at == @asked.size {
    expect new_id != "" and @asked.all(it => it.id != new_id)
    @asked.push(Asked { id: new_id, terminal, profile })
  }

  edit asked = @asked[at]
  if asked.is_denied { return "denied {asked.id}" }
  asked.count += 1
  asked.latest = "{process.pid} {credential.name}"
  asked.age = 0s
  "approval_needed {asked.id}"
}

fn Model.request_id(self, recent: Recent) -> Text {
  @asked.get(@asked.size - recent)?.id else "none"
}

fn error_of(reply: Reply) -> Text {
  if reply.status() < 300 { "" } else { reply.text_at("error") }
}

fn removal(was_there: Bool) -> Text {
  if was_there { "" } else { "not_found" }
}

// Takes the action in both the model and the service, and compares their answers.
fn Model.take_action(edit self, action: Action) {
  match action {
    :tell(reports) => {
      var events = List<Event>()
      for told in reports { events.push(@hear(told)) }
      report(events)
    }
    :reset => {
      expect client("helper").delete("/processes").status() == 204
      for edit ran in @ran { ran.is_running = false }
      @end_all()
    }
    :allow(who, which, is_inheritable) => {
      reply = approve(@id_of(who), which.name, is_inheritable)
      expect error_of(reply) == @allow(@id_of(who), which, is_inheritable)
    }
    :accept(recent) => {
      request = @request_id(recent)
      expect error_of(approve_request(request)) == @accept(request)
    }
    :deny(recent) => {
      request = @request_id(recent)
      expect error_of(deny_request(request)) == @deny(request)
    }
    :revoke(pid, which) => {
      reply = developer().delete("/approvals/{pid}/{which.name}")
      holder = @running(@id_of(:latest(pid)))
      expect error_of(reply) == @revoke(it => it.holder == holder and it.profile == which)
    }
    :revoke_all => {
      expect developer().delete("/approvals").status() == 204
      _ = @revoke(_ => true)
    }
    :undo => {
      (reply, before) = (undo_revoke(), @status())
      expect error_of(reply) == @undo()
      if reply.status() == 200 {
        expect approval_lines(reply, "restored") == @status().filter(line => not before.has(line))
      }
    }
    :set_profile(which, terms) => {
      body = json.object()
        .put("client", terms.owner.name)
        .put("production", terms.is_production)
        .put("idle_seconds", terms.rests * 600 - 300)
      reply = developer().put("/profiles/{which.name}", body.finish())
      expect error_of(reply) == @set_profile(which, terms)
    }
    :drop_profile(which) =>
      expect error_of(developer().delete("/profiles/{which.name}")) == @drop_profile(which)
    :set_folder(place, which) =>
      expect error_of(add_folder(place.path, which.name)) == @set_folder(place, which)
    :drop_folder(place) => {
      reply = developer().delete("/folders?folder={place.path}")
      expect error_of(reply) == removal(@folders.swap_remove(place) is not none)
    }
    :set_secret(which, credential) => {
      @secrets_set += 1
      secret = "secret {@secrets_set}"
      reply = put_credential(which.name, credential.name, secret)
      expect error_of(reply) == if @profiles.has(which) { "" } else { "unknown_profile" }
      if @profiles.has(which) { @secrets[(which, credential)] = Stored { secret, key: @key } }
    }
    :drop_secret(which, credential) => {
      reply = developer().delete("/profiles/{which.name}/credentials/{credential.name}")
      expect error_of(reply) == removal(@secrets.swap_remove((which, credential)) is not none)
    }
    :borrow(who, place, credential) => {
      reply = ask(@id_of(who), place.path, credential.name)
      request = json.parse(reply.body).at("request").opt_text() else ""
      expect "{outcome(reply)} {request}".trim() == @borrow(@id_of(who), place, credential, request)
    }
    :borrow_all => for pid in 1..=4 {
      place = @ran.last_where(ran => ran.id.pid == pid)?.place else Place.src
      for credential in Credential.all { @take_action(:borrow(:latest(pid), place, credential)) }
    }
    :lock => {
      lock_screen()
      @is_locked = true
      @is_lock_saved = true
      @end_production()
    }
    :lock_on_full_disk => {
      if @is_lock_saved { return @take_action(:lock) }  // There'd be nothing to save.
      lock_on_full_disk(recovery: 0s)
      @is_locked = true
      @end_production()
    }
    :unlock => {
      unlock_screen()
      @is_locked = false
      @is_lock_saved = false
      @end_production()
    }
    :nap | :rest => {
      time = if action is :nap { 2m } else { 10m }
      move_clock(time)
      @pass(time)
    }
    :pause => {
      wait(1m)
      @pass(1m)
      @is_helper_silent = true
      @end_production()
      @take_action(:rest)
    }
    :restart(stop) => {
      match stop {
        :shutdown => send_sigterm()
        :crash => kill()
        :power_cut => power_loss()
      }

      start([])
      @start_again()
    }
    :swap_key => {
      @key = if @key == "k" { "x" } else { "k" }
      start(["SECRETS_KEY={@key.repeat(32)}"])
      @start_again()
    }
  }

  if action is :tell(_) | :reset | :lock | :unlock { @is_helper_silent = false }
}

// Returns a line for each approval, in the order of its holder's number and its profile.
fn Model.status(self) -> List<Text> {
  @allowed
    .filter(allowed => not allowed.is_revoked)
    .map(allowed => {
      (holder, terms) = (@ran[allowed.holder].id, @profiles[allowed.profile])
      "{holder.pid} {allowed.profile.name} {holder.started} {terms.owner.name} "
        + "{terms.is_production} {allowed.is_inheritable} {not @is_locked} "
        + (allowed.request else "null")
    })
    .sorted()
}

// Returns a line for each request that hasn't ended, in the order they were opened.
fn Model.requests(self) -> List<Text> {
  @asked.filter(asked => asked.is_open).map(asked => {
    (terminal, terms) = (@ran[asked.terminal].id, @profiles[asked.profile])
    "{asked.id} {terminal.pid} {terminal.started} {asked.profile.name} {terms.owner.name} "
      + "{terms.is_production} {asked.is_denied} {asked.count} {asked.latest}"
  })
}

fn approval_lines(reply: Reply, list: Str) -> List<Text> {
  lines_of(reply, list, [
    "origin.process.pid", "profile", "origin.process.started", "client", "production",
    "inheritable", "unlocked", "origin.request",
  ])
}

fn Model.expect_same_shown(self) {
  status = developer().get("/status")
  expect @status() == approval_lines(status, "approvals")
  expect status.json_at("helper_silent") == "{@is_helper_silent}"
  expect status.int_at("waiting") == @asked.count(asked => asked.is_open and not asked.is_denied)
  expect @requests() == lines_of(developer().get("/requests"), "items", [
    "id", "terminal.process.pid", "terminal.process.started", "profile", "client", "production",
    "denied", "count", "last.process.pid", "last.credential",
  ])
}

// Two clients, and a chain of four processes that can each borrow, so that a few actions have much
// to disturb.
const opening: List<Action> = [
  :set_profile(:dev, Terms { owner: :acme }),
  :set_profile(:prod, Terms { owner: :acme, is_production: true }),
  :set_profile(:globex, Terms { owner: :globex }),
  :set_folder(:acme, :dev),
  :set_folder(:prod, :prod),
  :set_folder(:globex, :globex),
  :set_secret(:dev, :aws),
  :set_secret(:dev, :npm),
  :set_secret(:prod, :aws),
  :set_secret(:globex, :aws),
  :tell([:spawn(1, 1, :latest(1), :src), :spawn(2, 1, :latest(1), :globex)]),
  :tell([:spawn_terminal(3, 2, :latest(2), :prod), :spawn(4, 1, :latest(3), :src)]),
  :allow(:latest(1), :dev, true),
  :allow(:latest(1), :prod, true),
  :allow(:latest(2), :globex, false),
]

// After the opening, this leaves four requests: 1 for dev, 2 for globex, 3 for prod, which is
// denied, and 3 for dev, which its child 4 opened.
const all_asking: List<Action> = [:revoke_all, :borrow_all, :deny(2)]

fn compare(actions: List<Action>) {
  with_server(() => {
    var model = Model {}
    for action in opening { model.take_action(action) }

    // A history that ends in a lock would otherwise hide what it had done to the loans.
    for action in actions + [:borrow_all, :unlock, :borrow_all] {
      model.take_action(action)
      model.expect_same_shown()
    }
  })
}

test "the service agrees with a plain model" (actions: Actions) {
  set_time_limit(120s)
  compare(actions)
}

test "the service agrees with a plain model while terminals are asking" (actions: Actions) {
  set_time_limit(120s)
  compare(all_asking + actions)
}

test "the service agrees with a plain model between a revoke and its undo" (actions: Actions) {
  set_time_limit(120s)
  compare(all_asking + actions + [:undo])
}

// A run generates only so many histories, so each kind of change is also tried by itself.
test "the service agrees with the model after any one change" {
  set_time_limit(120s)
  change: Action = each(
    :tell([:spawn(1, each(1, 2), :latest(1), :src)]),
    :tell([:spawn(4, 2, each(Who.latest(3), :impostor(3), :impostor(1), :latest(4)), :src)]),
    :tell([:quit(each(Who.latest(2), :impostor(2), :impostor(3)))]),
    :tell([:cd(each(Who.latest(4), :impostor(4), :impostor(3)), :prod)]),
    :reset,
    :allow(each(Who.latest(1), :impostor(1), :impostor(3)), :dev, false),
    :revoke(each(1, 2), :dev),
    :revoke_all,
    :set_profile(:dev, Terms { owner: :acme, rests: each(1, 2, 3) }),
    :set_profile(:dev, Terms { owner: each(Owner.all), is_production: true }),
    :drop_profile(:dev),
    :set_folder(each(Place.acme, :src, :shouted), each(Which.globex, :prod)),
    :drop_folder(each(Place.acme, :prod)),
    :set_secret(:dev, :aws),
    :drop_secret(:dev, :aws),
    :borrow(each(Who.latest(3), :impostor(3)), :src, :aws),
    :lock,
    :pause,
    :restart(each(Stop.all)),
    :swap_key,
  )

  compare([change, :borrow_all, :allow(:latest(3), :dev, true), :rest, :rest])
}

test "the service agrees with the model after any one change to a request" {
  set_time_limit(120s)
  change: Action = each(
    :accept(each(1, 2, 3)),
    :deny(each(1, 2)),
    :allow(:latest(each(1, 3, 4)), each(Which.dev, :prod), each(true, false)),
    :tell([:spawn_terminal(each(3, 4), 2, :latest(3), :src)]),
    :tell([:quit(each(Who.latest(3), :latest(4), :impostor(3)))]),
    :set_profile(:prod, Terms { owner: :acme, is_production: each(true, false) }),
    :set_folder(:acme, :prod),
    :borrow_all,
    :lock,
  )

  compare(all_asking + [:nap, change, :nap, :nap, :accept(1), :accept(2)])
}

test "the service agrees with the model after any one change before an undo" {
  set_time_limit(120s)
  change: Action = each(
    :tell([:spawn(1, each(1, 2), :latest(1), :src)]),
    :tell([:quit(each(Who.latest(2), :impostor(2)))]),
    :reset,
    :allow(:latest(each(1, 3)), :dev, each(true, false)),
    :accept(each(1, 4)),
    :revoke(1, :dev),
    :revoke_all,
    :undo,
    :set_profile(:prod, Terms { owner: :acme, is_production: each(true, false) }),
    :set_folder(:acme, :prod),
    :lock,
    :unlock,
    :rest,
    :pause,
    :restart(each(Stop.all)),
  )

  compare(all_asking + [change, :undo, :rest, :undo])
}

test "the service agrees with the model on any revoke, whatever has just ended" {
  set_time_limit(120s)
  ending: Action = each(:lock, :lock_on_full_disk, :unlock, :pause, :tell([:quit(:latest(1))]))
  revoke: Action = each(:revoke(1, each(Which.dev, :prod)), :revoke_all)
  earlier: List<Action> = each([:revoke(2, :globex)], [:revoke(2, :globex), :revoke(1, :dev)])
  compare(earlier + [ending, revoke, :unlock, :undo])
}

// These take several steps that have to fit together, so generated histories seldom have them.

test "a profile's name passes to another client with nothing of the last one's" {
  compare([
    :drop_folder(:prod),
    :drop_profile(:prod),
    :set_profile(:prod, Terms { owner: :globex }),
    :set_folder(:prod, :prod),
    :borrow_all,
    :set_secret(:prod, :aws),
    :borrow_all,
    :allow(:latest(1), :prod, true),
  ])
}

test "a production approval doesn't get through a lock as an ordinary one" {
  (ordinary, production) = (Terms { owner: :acme }, Terms { owner: :acme, is_production: true })
  compare([:set_profile(:prod, ordinary), :lock, :unlock, :set_profile(:prod, production)])
}

test "the same processes, reported again after a reset, start with nothing" {
  compare([
    :reset,
    :tell([:spawn(1, 1, :latest(1), :src), :spawn(4, 1, :latest(1), :src)]),
    :borrow_all,
    :allow(:latest(1), :dev, true),
  ])
}

test "a folder in another case gets nothing until it's configured, and then its own client's" {
  compare([
    :tell([:cd(:latest(2), :shouted), :cd(:latest(4), :shouted)]),
    :borrow_all,
    :set_folder(:shouted, :globex),
    :borrow_all,
    :set_folder(:shouted, :dev),
    :borrow_all,
    :drop_folder(:prod),
    :set_folder(:prod, :globex),
    :set_folder(:shouted, :globex),
    :drop_folder(:shouted),
    :set_folder(:shouted, :globex),
  ])
}

test "a production approval doesn't get through a silence as an ordinary one" {
  (ordinary, production) = (Terms { owner: :acme }, Terms { owner: :acme, is_production: true })
  compare([
    :set_profile(:prod, ordinary),
    :pause,
    :allow(:latest(1), :prod, true),
    :set_profile(:prod, production),
    :allow(:latest(1), :prod, true),
  ])
}

test "only the loans that get a secret keep an approval alive, under either key" {
  compare([
    :swap_key,
    :set_secret(:dev, :npm),
    :allow(:latest(1), :dev, true),
    :rest,
    :borrow(:latest(4), :src, each(Credential.all)),
    :rest,
    :borrow_all,
    :swap_key,
    :allow(:latest(1), :dev, true),
  ])
}

test "an approval that has just gone idle stays gone when it's revoked" {
  compare([:rest, :rest, :revoke(1, :prod)])
}

test "the job's first round doesn't take a jump forward for a step back" {
  compare([:lock, :restart(:crash), :rest])
  compare([:restart(:crash), :allow(:latest(1), :dev, true), :rest])
}
