// Decides whether a process may borrow a credential, and which one it gets.
import ./folders
import ./idleness
import ./paths { Folder }
import ./processes { ProcessId }
import ./secrets { Sealed }
import ./state { Link, Name, State }

// `folder` is where the tool says that it is.
pub data Ask { process: ProcessId, folder: Folder, credential: Name }

// Only `decide` makes one. `holder` is the process whose approval allows it.
pub type Grant {
  pub readonly profile: Text,
  pub readonly sealed: Sealed,
  pub readonly holder: Link,
}

// A case that has a value names the folder's profile.
pub type Refusal =
  | screen_locked
  | unknown_process
  | folder_mismatch
  | no_profile
  | folder_spelling
  | unknown_credential(Text)
  | approval_needed(Text)

// Whether an approval of `holder`'s lets `asker` borrow from this profile now.
spec fn allows(state: State, holder: Link, asker: Link, profile: Str, now: Moment) -> Bool {
  approval = state.approvals.row((holder.pid, profile)) else return false
  approval.holder == holder.serial
    and processes.descends(state, asker, holder)
    and (holder == asker or approval.is_inheritable)
    and approval.used_at <= now < approval.ends_at
}

// Whether the helper has reported the process that asks, in the folder that it says it's in.
spec fn is_seen(state: State, ask: Ask) -> Bool {
  state.processes.row(ask.process.pid) is some(asker)
    and asker.started == ask.process.started
    and asker.folder == ask.folder
}

// Whether an approval of `holder`'s covers the process that asks.
spec fn covers(state: State, holder: Link, ask: Ask, profile: Str, now: Moment) -> Bool {
  process = state.processes.row(ask.process.pid) else return false
  allows(state, holder, Link { pid: ask.process.pid, serial: process.serial }, profile, now)
}

pub fn decide(state: State, ask: Ask, now: Moment) -> Grant {
  claim if state.is_locked { fails }

  // A loan that should be granted is. Otherwise the refusal says what's missing.
  claim every outer: Text {
    if not state.is_locked
        and is_seen(state, ask)
        and folders.decides(state, ask.folder, outer)
        and state.folders.row(outer) is some(profile) {
      if state.credentials.row((profile, ask.credential)) is none {
        fails Refusal.unknown_credential(named) and named == profile
      } else if any holder: Link { covers(state, holder, ask, profile, now) } {
        succeeds and result.profile == profile
      } else {
        fails Refusal.approval_needed(named) and named == profile
      }
    }
  }

  // The profile is that of the nearest configured folder, and never from further out than one
  // that's configured in another spelling.
  claim if succeeds {
    any outer: Text {
      folders.decides(state, ask.folder, outer) and state.folders.row(outer) == result.profile
    }
  }

  // Of the approvals that cover it, it uses the nearest, whose holder is the youngest.
  claim if succeeds {
    every holder: Link {
      if covers(state, holder, ask, result.profile, now) { holder.serial <= result.holder.serial }
    }
  }

  // The secret is the one by that name in that profile.
  claim if succeeds {
    state.credentials.row((result.profile, ask.credential)) == result.sealed
  }

  // The process is the one that the helper reported, in that folder, and an approval covers it.
  claim if succeeds {
    state.processes.row(ask.process.pid) is some(asker)
      and asker.started == ask.process.started
      and asker.folder == ask.folder
      and allows(
        state,
        result.holder,
        Link { pid: ask.process.pid, serial: asker.serial },
        result.profile,
        now,
      )
  }

  // A client's own folder never gets a secret from another client's profile.
  claim if succeeds and state.client_of(Text(ask.folder)) is some(client) {
    state.profiles.row(result.profile)?.client == client
  }

  // Nothing is lent under an approval that was given to an earlier process with the same number, or
  // to one that started after the asker.
  claim if succeeds {
    state.approvals.row((result.holder.pid, result.profile)) is some(approval)
      and state.processes.row(result.holder.pid)?.serial == approval.holder
      and state.processes.row(ask.process.pid) is some(asker)
      and approval.holder <= asker.serial
  }

  if state.is_locked { fail Refusal.screen_locked }
  process = processes.find(state, ask.process) else fail Refusal.unknown_process

  // The helper's reports may lag, so a tool that has just moved mustn't be judged by where it was.
  if process.folder != ask.folder { fail Refusal.folder_mismatch }

  found = folders.nearest(state, ask.folder) catch mismatch {
    match mismatch {
      :unconfigured => fail Refusal.no_profile
      :spelled_differently => fail Refusal.folder_spelling
    }
  }

  profile = found.profile
  sealed =
    state.credentials.get((profile, ask.credential)) else fail Refusal.unknown_credential(profile)
  asker = Link { pid: ask.process.pid, serial: process.serial }
  holder = nearest_holder(state, asker, profile, now) else fail Refusal.approval_needed(profile)
  Grant { profile, sealed, holder }
}

// Returns the asker if it has an approval, or else its nearest ancestor with an inheritable one.
fn nearest_holder(state: State, asker: Link, profile: Str, now: Moment) -> Link? {
  claim if result is some(holder) { allows(state, holder, asker, profile, now) }
  claim if result is some(nearest) {
    every holder: Link {
      if allows(state, holder, asker, profile, now) { holder.serial <= nearest.serial }
    }
  }

  claim if result is none {
    every holder: Link { not allows(state, holder, asker, profile, now) }
  }

  for link in processes.lineage(state, asker) {
    approval = state.approvals.get((link.pid, profile)) else continue
    if not idleness.is_in_time(approval, now) { continue }
    if approval.holder == link.serial and (link == asker or approval.is_inheritable) { return link }
  }

  none
}
