// Decides whether a process may borrow a credential, and which one it gets.
import ./folders
import ./idleness
import ./paths { Folder }
import ./processes { ProcessId }
import ./secrets { Sealed }
import ./state { Link, Name, Pid, State }

// `folder` is where the tool says that it is.
pub data Ask { process: ProcessId, folder: Folder, credential: Name }

// Only `decide` makes one. `holder` is the process whose approval allows it.
pub type Grant { pub readonly profile: Text, pub readonly sealed: Sealed, pub readonly holder: Pid }

// A case that has a value names the folder's profile.
pub type Refusal =
  | screen_locked
  | unknown_process
  | folder_mismatch
  | no_profile
  | folder_spelling
  | unknown_credential(Text)
  | approval_needed(Text)

pub fn decide(state: State, ask: Ask, now: Moment) -> Grant {
  if state.is_locked { fail Refusal.screen_locked }
  process = processes.find(state, ask.process) else fail Refusal.unknown_process

  // The helper's reports may lag, so a tool that has just moved mustn't be judged by where it was.
  if process.folder != ask.folder { fail Refusal.folder_mismatch }

  found = folders.nearest(state, ask.folder) catch mismatch {
    match mismatch {
      :unconfigured => fail Refusal.no_profile
      :spelled_differently => fail Refusal.folder_spelling
    }
  }

  profile = found.profile
  sealed =
    state.credentials.get((profile, ask.credential)) else fail Refusal.unknown_credential(profile)
  asker = Link { pid: ask.process.pid, serial: process.serial }
  holder = nearest_holder(state, asker, profile, now) else fail Refusal.approval_needed(profile)
  Grant { profile, sealed, holder: holder.pid }
}

// Returns the asker if it has an approval, or else its nearest ancestor with an inheritable one.
fn nearest_holder(state: State, asker: Link, profile: Str, now: Moment) -> Link? {
  for link in processes.lineage(state, asker) {
    approval = state.approvals.get((link.pid, profile)) else continue
    if not idleness.is_in_time(approval, now) { continue }
    if approval.holder == link.serial and (link == asker or approval.is_inheritable) { return link }
  }

  none
}
