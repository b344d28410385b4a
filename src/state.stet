// The stored data, and the rules that every change to it has to pass.
import server/saved_state { Tx }
import server/store
import ./paths { Folder }
import ./secrets { Sealed }

// The name of a client, a profile or a credential.
pub type Name = Text where is_name(it), "must be 1 to 100 letters, digits, dashes or underscores"

fn is_name(text: Str) -> Bool {
  1 <= text.size <= 100
    and text.bytes.all(byte => byte.is_letter() or byte.is_digit() or byte is '-' | '_')
}

// One set of a client's credentials, such as those for its staging servers.
pub data Profile { client: Name, is_production: Bool, idle_time: Duration }

pub type Pid = Int where 0 <= it <= 4_294_967_295

// The system uses process numbers again, so each start also gets a serial number, which is never
// used again.
pub type Serial = Int where it >= 0

// One process, and not whichever has its number.
pub data Link { pid: Pid, serial: Serial }

// A parent is older than its child, so no process is its own ancestor.
pub data Process {
  serial: Serial,
  started: Int,
  parent: Link?,
  folder: Folder?,
  program: Text,
  is_terminal: Bool = false,  // whether the helper marked it as a terminal's shell
} where (parent?.serial else -1) < serial

// The developer's leave for one process to borrow one profile's credentials.
pub data Approval {
  holder: Serial,
  is_inheritable: Bool,
  reason: Text,
  approved_at: Moment,
  approved_in: Folder?,
  request: Text? = none,  // the id of the request that it answered
  used_at: Moment,        // when it was given, or last borrowed under
  ends_at: Moment,
}

// A loan that had no approval. Its process may have exited since.
pub data RefusedLoan { pid: Pid, started: Int, program: Text, folder: Folder, credential: Name }

// One terminal's wait for an approval of one profile.
pub data ApprovalRequest {
  id: Text,
  position: Int,  // It's greater than those of the requests that were opened before it.
  terminal: Serial,
  count: Int,  // of the loans that opened or joined it
  latest: RefusedLoan,
  is_denied: Bool,
  opened_at: Moment,
  ends_at: Moment,
}

// The date, and the time since the laptop started, which counts its sleep and can't be set.
pub data ClockReading { date: Moment, since_boot: Duration }

// The helper is silent and heard by turns. Each of those spells has the next number, and the
// service starts in a silent one.
pub data Spell { number: Int = 0 }

pub fn Spell.is_silent(self) -> Bool { @number % 2 == 0 }

pub type State {
  pub profiles: store.Table<Text, Profile> = store.Table(),            // by name
  pub credentials: store.Table<(Text, Text), Sealed> = store.Table(),  // by profile and name
  // The name of each configured folder's profile, by the folder's normal path.
  pub folders: store.Table<Text, Name, store.InMemory, FolderIndexes> = store.Table(),
  pub processes: store.Table<Pid, Process> = store.Table(),
  pub last_serial: Serial = 0,
  // By the holder's process number and the profile's name.
  pub approvals: store.Table<(Pid, Text), Approval> = store.Table(),
  // Those that the latest revoke removed, and that haven't ended since. They aren't saved, so they
  // end at a restart, and ending one needs no disk. `Frozen` makes them count as the store's
  // memory, so a revoke that has no room for them gets an error that it can catch.
  pub revoked: store.Table<(Pid, Text), Frozen<Approval>, store.Unsaved> = store.Table(),
  // Whether there's a revoke that hasn't been undone, even if all that it removed has ended.
  pub can_undo: Bool = false,
  // By the terminal's process number and the profile's name. They aren't saved, so they end at a
  // restart, and a refusal needs no disk.
  pub requests: store.Table<(Pid, Text), ApprovalRequest, store.Unsaved> = store.Table(),
  pub is_locked: Bool = false,  // the screen
  // At most one row, for `idleness`. It isn't saved, and that's how a restart is noticed.
  pub clock_mark: store.Table<Int, ClockReading, store.Unsaved> = store.Table(),
  // At most one row, for `silence`.
  pub spell_mark: store.Table<Int, Spell, store.Unsaved> = store.Table(),
}

pub State is store.Tables

pub const database = saved_state.Database<State>.new()

pub data FolderIndexes { look: store.Index<Text>, profile: store.Index<Text> }

FolderIndexes is store.Indexes<Text, Name> {
  fn add_keys(edit self, folder: Text, profile: Name) {
    @look.add(paths.look_of(folder))
    @profile.add(profile)
  }
}

// Returns none unless this very folder is configured.
pub fn State.client_of(self, folder: Str) -> Name? {
  profile = try @profiles.get(try @folders.get(folder))
  profile.client
}

// The latest of the helper's spells that the approvals have caught up with.
pub fn State.spell(self) -> Spell { @spell_mark.get(0) else Spell {} }

pub State is saved_state.Stored {
  fn rules(before: State, after: State, edit tx: Tx) {
    // This names every field, so that nobody adds one without thinking about its rules.
    State {
      profiles: _,
      credentials: _,
      folders: _,
      processes,
      last_serial: _,
      approvals: _,
      revoked: _,
      can_undo: _,
      requests: _,
      is_locked,
      clock_mark: _,
      spell_mark: _,
    } = after

    client_rules(before, after, edit tx)
    folder_rules(before, after, edit tx)
    process_rules(before, after, edit tx)

    // This rule is on two subjects. And one has to stay here, since only a function that has a
    // `proved require` of its own passes those of its helpers on to each route's proof.
    by_helper = tx.user_id == "helper"
      or (before.is_locked == is_locked
        and processes.all_changes(before.processes, (_, _, _) => false))

    kept_by_helper = tx.keeps_rule("only the helper reports on processes and the screen", by_helper)
    proved require kept_by_helper

    screen_rules(before, after, edit tx)
    silence_rules(before, after, edit tx)
    approval_rules(before, after, edit tx)
    revoke_rules(before, after, edit tx)
    request_rules(before, after, edit tx)
  }
}

// These keep a profile, and all that's in it, with its own client.
fn client_rules(before: State, after: State, edit tx: Tx) {
  State { profiles, credentials, folders, .. } = after

  same_client = profiles.all_changes(before.profiles, (_, old_profile, new_profile) => {
    old_profile is none or new_profile is none or old_profile?.client == new_profile?.client
  })

  kept_same_client = tx.keeps_rule("a profile never moves to another client", same_client)
  proved require kept_same_client

  // What's left of a profile would pass to the next one of that name, which may be another
  // client's.
  nothing_left = profiles.all_changes(before.profiles, (name, _, new_profile) => {
    new_profile is not none
      or (credentials.count_under(name) == 0 and folders.count_by(it => it.profile, name) == 0)
  })

  kept_nothing_left = tx.keeps_rule("a removed profile leaves nothing behind", nothing_left)
  proved require kept_nothing_left

  // So would anything that was saved ahead of its profile.
  profile_exists = credentials.all_changes(
    before.credentials,
    (key, _, sealed) => sealed is none or profiles.has(key.0),
  ) and folders.all_new_values(before.folders, name => name, name => profiles.has(name))

  kept_profile_exists = tx.keeps_rule("a credential or a folder needs its profile", profile_exists)
  proved require kept_profile_exists
}

// These keep a folder with its own client, however it's spelled.
fn folder_rules(before: State, after: State, edit tx: Tx) {
  State { folders, .. } = after

  folder_stays = folders.all_changes(before.folders, (folder, _, new_profile) => {
    was = before.client_of(folder)
    new_profile is none or was is none or was == after.client_of(folder)
  })

  kept_folder_stays = tx.keeps_rule("a folder never moves to another client", folder_stays)
  proved require kept_folder_stays

  // On some disks, two spellings are one folder. A pair that's already stored may stay.
  one_client = folders.all_changes(before.folders, (folder, _, new_profile) => {
    spellings = folders.all_with_key(it => it.look, paths.look_of(folder)).keys()
    new_profile is none or spellings.all(other => after.client_of(other) == after.client_of(folder))
  })

  kept_one_client = tx.keeps_rule("no two clients get spellings of one folder", one_client)
  proved require kept_one_client
}

// These keep each process as the helper reported it, and tell it from others with its number.
fn process_rules(before: State, after: State, edit tx: Tx) {
  State { processes, last_serial, .. } = after

  new_serials = before.last_serial <= last_serial
    and processes.all_changes(before.processes, (_, old_process, new_process) => {
      process = new_process else return true
      old_process?.serial == process.serial or before.last_serial < process.serial <= last_serial
    })

  kept_new_serials = tx.keeps_rule("a serial number is never used again", new_serials)
  proved require kept_new_serials

  // Or a process could be put under an approved one that it didn't come from.
  same_origin = processes.all_changes(before.processes, (_, old_process, new_process) => {
    process = new_process else return true
    is_new = process.serial > before.last_serial
    is_new
      or (old_process is some(was)
        and was.parent == process.parent
        and was.started == process.started
        and was.is_terminal == process.is_terminal)
  })

  kept_same_origin = tx.keeps_rule("a process keeps its parent, start time and mark", same_origin)
  proved require kept_same_origin

  // The status, the requests and an undo show programs, and have no pages. A longer one that's
  // already stored may stay.
  short_program = processes.all_changes(before.processes, (_, old_process, new_process) => {
    process = new_process else return true
    process.program.size <= 1000 or old_process?.program == process.program
  })

  kept_short_program = tx.keeps_rule("a new program has at most 1,000 bytes", short_program)
  proved require kept_short_program
}

// These say what a lock does to approvals.
fn screen_rules(before: State, after: State, edit tx: Tx) {
  State { profiles, approvals, is_locked, .. } = after

  none_while_locked = not is_locked
    or approvals.all_changes(before.approvals, (_, _, new_approval) => new_approval is none)

  kept_none_while_locked =
    tx.keeps_rule("no approval is given or renewed while the screen is locked", none_while_locked)
  proved require kept_none_while_locked

  production_ends = before.is_locked == is_locked
    or approvals.all().keys().all(key => profiles.get(key.1)?.is_production != true)

  kept_production_ends = tx.keeps_rule("no production approval outlasts a lock", production_ends)
  proved require kept_production_ends
}

// These shut production while the helper is silent.
fn silence_rules(before: State, after: State, edit tx: Tx) {
  State { profiles, approvals, .. } = after

  // The developer may give one in the very change that first learns of the helper's return.
  ends_with_spell = before.spell() == after.spell() or approvals.all().keys().all(key => {
    profiles.get(key.1)?.is_production != true
      or (approvals.get(key) is some(approval) and is_given(approval, tx))
  })

  kept_ends_with_spell = tx.keeps_rule("no production approval outlasts a silence", ends_with_spell)
  proved require kept_ends_with_spell

  none_while_silent = not after.spell().is_silent()
    or approvals.all_changes(before.approvals, (key, _, new_approval) => {
      new_approval is none or profiles.get(key.1)?.is_production != true
    })

  kept_none_while_silent =
    tx.keeps_rule("no production approval is given or renewed in a silence", none_while_silent)
  proved require kept_none_while_silent
}

// These say who may give or renew an approval, and when it ends, other than at a lock or a silence.
fn approval_rules(before: State, after: State, edit tx: Tx) {
  State { profiles, processes, approvals, clock_mark, .. } = after

  ends_with_process = processes.all_changes(before.processes, (pid, old_process, new_process) => {
    old_process is none
      or old_process?.serial == new_process?.serial
      or approvals.count_under(pid) == 0
  })

  kept_ends_with_process = tx.keeps_rule("an approval ends with its process", ends_with_process)
  proved require kept_ends_with_process

  // There's no mark until a change has dealt with the approvals that the service started with.
  ends_at_start = before.clock_mark.has(0)
    or (approvals.all_changes(before.approvals, (_, _, new_approval) => new_approval is none)
      and not clock_mark.has(0))
    or approvals.all()
      .keys()
      .all(key => approvals.get(key) is some(approval) and is_given(approval, tx))

  kept_ends_at_start = tx.keeps_rule("no approval outlasts a restart", ends_at_start)
  proved require kept_ends_at_start

  // A lock goes by what a profile is now, so a production approval mustn't stay on once its
  // profile has been made an ordinary one.
  ends_with_profile = profiles.all_changes(before.profiles, (name, old_profile, _) => {
    old_profile is none or approvals.all().keys().all(key => key.1 != name)
  })

  kept_ends_with_profile =
    tx.keeps_rule("an approval ends when its profile is changed or removed", ends_with_profile)
  proved require kept_ends_with_profile

  // So neither an unlock nor a loan can bring back one that was removed, or make one inheritable.
  by_developer = approvals.all_changes(before.approvals, (key, old_approval, new_approval) => {
    approval = new_approval else return true
    is_given(approval, tx)
      or is_restored(before, after, key, approval, tx)
      or (old_approval is some(was) and has_same_terms(was, approval))
  })

  kept_by_developer =
    tx.keeps_rule("only the developer gives an approval or sets its terms", by_developer)
  proved require kept_by_developer

  // This doesn't call `idleness.is_in_time`, or a mistake there would change the rule too.
  renewed_in_time = approvals.all_changes(before.approvals, (key, old_approval, new_approval) => {
    approval = new_approval else return true
    is_given(approval, tx)
      or is_restored(before, after, key, approval, tx)
      or (tx.user_id == "tool"
        and old_approval is some(was)
        and was.used_at <= tx.now < was.ends_at)
  })

  kept_renewed_in_time =
    tx.keeps_rule("only a tool renews an approval, and only before it ends", renewed_in_time)
  proved require kept_renewed_in_time

  ends_when_idle = approvals.all_changes(before.approvals, (key, _, new_approval) => {
    approval = new_approval else return true
    if is_restored(before, after, key, approval, tx) { return true }
    profile = profiles.get(key.1) else return false
    approval.used_at == tx.now and approval.ends_at == tx.now + profile.idle_time
  })

  kept_ends_when_idle =
    tx.keeps_rule("an approval ends one idle time after its last use", ends_when_idle)
  proved require kept_ends_when_idle

  holder_runs = approvals.all_changes(before.approvals, (key, _, new_approval) => {
    approval = new_approval else return true
    processes.get(key.0)?.serial == approval.holder
  })

  kept_holder_runs = tx.keeps_rule("an approval is for a running process", holder_runs)
  proved require kept_holder_runs
}

// Between them, these keep what's set aside to approvals that would still be there, had they not
// been revoked.
fn revoke_rules(before: State, after: State, edit tx: Tx) {
  State { profiles, processes, approvals, revoked, .. } = after

  as_it_was = revoked.all_changes(before.revoked, (key, _, new_approval) => {
    approval = new_approval else return true
    tx.user_id == "developer"
      and before.approvals.get(key) == approval.value
      and not approvals.has(key)
  })

  kept_as_it_was = tx.keeps_rule("only what the developer revokes is set aside", as_it_was)
  proved require kept_as_it_was

  ends_with_holder = processes.all_changes(before.processes, (pid, old_process, new_process) => {
    old_process is none
      or old_process?.serial == new_process?.serial
      or revoked.count_under(pid) == 0
  })

  kept_ends_with_holder = tx.keeps_rule("a revoked approval ends with its holder", ends_with_holder)
  proved require kept_ends_with_holder

  ends_with_terms = profiles.all_changes(before.profiles, (name, old_profile, _) => {
    old_profile is none or revoked.all().keys().all(key => key.1 != name)
  })

  kept_ends_with_terms =
    tx.keeps_rule("a revoked approval ends with its profile's terms", ends_with_terms)
  proved require kept_ends_with_terms

  production_ends = (before.is_locked == after.is_locked and before.spell() == after.spell())
    or revoked.all().keys().all(key => profiles.get(key.1)?.is_production != true)

  kept_production_ends =
    tx.keeps_rule("a revoked production approval ends at a lock or a silence", production_ends)
  proved require kept_production_ends

  none_from_before = before.clock_mark.has(0)
    or revoked.all_changes(before.revoked, (_, _, new_approval) => new_approval is none)

  kept_none_from_before =
    tx.keeps_rule("no approval from before a restart is set aside", none_from_before)
  proved require kept_none_from_before
}

// Between them, these keep an approval to what its request showed.
fn request_rules(before: State, after: State, edit tx: Tx) {
  State { profiles, processes, approvals, requests, .. } = after

  ends_with_terminal = processes.all_changes(before.processes, (pid, old_process, new_process) => {
    old_process is none
      or old_process?.serial == new_process?.serial
      or requests.count_under(pid) == 0
  })

  kept_ends_with_terminal = tx.keeps_rule("a request ends with its terminal", ends_with_terminal)
  proved require kept_ends_with_terminal

  ends_with_terms = profiles.all_changes(before.profiles, (name, old_profile, _) => {
    old_profile is none or requests.all().keys().all(key => key.1 != name)
  })

  kept_ends_with_terms = tx.keeps_rule("a request ends with its profile's terms", ends_with_terms)
  proved require kept_ends_with_terms

  same_or_new = requests.all_changes(before.requests, (key, old_request, new_request) => {
    request = new_request else return true
    is_new = tx.user_id == "tool"
      and request.opened_at == tx.now
      and request.count == 1
      and processes.get(key.0)?.serial == request.terminal
    is_new
      or (old_request is some(was)
        and not was.is_denied
        and tx.now < was.ends_at
        and (was.id, was.terminal, was.opened_at)
          == (request.id, request.terminal, request.opened_at))
  })

  kept_same_or_new =
    tx.keeps_rule("a request keeps its terminal, and only a waiting one changes", same_or_new)
  proved require kept_same_or_new

  five_minutes = requests.all_changes(before.requests, (_, _, new_request) => {
    request = new_request else return true
    request.ends_at == tx.now + 5m
      and tx.user_id == if request.is_denied { "developer" } else { "tool" }
  })

  kept_five_minutes = tx.keeps_rule(
    "a tool's loan or the developer's denial gives a request five minutes",
    five_minutes,
  )
  proved require kept_five_minutes

  as_shown = approvals.all_changes(before.approvals, (key, old_approval, new_approval) => {
    approval = new_approval else return true
    approval.request is none
      or is_restored(before, after, key, approval, tx)
      or (old_approval is some(was) and has_same_terms(was, approval))
      or (before.requests.get(key) is some(request)
        and request.id == approval.request
        and request.terminal == approval.holder
        and tx.now < request.ends_at
        and before.profiles.get(key.1) == profiles.get(key.1))
  })

  kept_as_shown = tx.keeps_rule("an approval gives what its request showed", as_shown)
  proved require kept_as_shown

  is_answered = approvals.all_changes(before.approvals, (key, _, new_approval) => {
    approval = new_approval else return true
    is_new = is_given(approval, tx) or is_restored(before, after, key, approval, tx)
    not (is_new and approval.is_inheritable and requests.has(key))
  })

  kept_is_answered = tx.keeps_rule("an inheritable approval ends its holder's request", is_answered)
  proved require kept_is_answered
}

// Whether the developer gives this approval in this very change.
fn is_given(approval: Approval, tx: Tx) -> Bool {
  tx.user_id == "developer" and approval.approved_at == tx.now
}

// Whether the developer puts this approval back in this very change, just as it was revoked and
// before its end. That uses the revoke up.
fn is_restored(before: State, after: State, key: (Pid, Text), approval: Approval, tx: Tx) -> Bool {
  tx.user_id == "developer"
    and before.revoked.get(key)?.value == approval
    and approval.used_at <= tx.now < approval.ends_at
    and not after.revoked.has(key)
}

// Whether the two differ only in when they were last used, and when they end.
fn has_same_terms(was: Approval, approval: Approval) -> Bool {
  approval == Approval { ..was, used_at: approval.used_at, ends_at: approval.ends_at }
}
