// The tools' route, which is the only one that gives out a secret.
import json { Json }
import server/http { Response }
import server/verbs { Verbs }
import ./approvals { ApprovalView }
import ./callers { Tool }
import ./folders
import ./idleness
import ./lending { Ask, Grant, Refusal }
import ./paths
import ./processes { ProcessId }
import ./screen
import ./secrets
import ./silence
import ./state { database, Name }

pub fn add_routes(edit router: http.Router<Text>) { router.write("POST /loans", lend) }

data NewLoan is Json { process: ProcessId, folder: Text, credential: Name }
data Loan is Json { secret: Text, approval: ApprovalView }

type Decision = granted(Grant, ApprovalView) | refused(Refusal)

// This isn't a `database.write`, which would store the reply and send it again after a lock.
fn lend(tool: Tool, new: NewLoan) -> Response {
  // What's decided is what was asked.
  claim before lending.decide(_, asked, _) {
    asked.process == new.process
      and asked.credential == new.credential
      and paths.normalize(new.folder) == asked.folder
  }

  // Nothing is decided while a lock is yet to be saved.
  claim before lending.decide(_, _, _) { screen.has_unsaved_lock returned false }

  // Only a secret that was granted is decrypted, and that's the one in the reply.
  claim before secrets.open(profile, name, sealed) {
    any lending.decide returned granted {
      granted.profile == profile and granted.sealed == sealed and name == new.credential
    }
  }

  // No idle time restarts until the secret that was asked for has been decrypted.
  claim before idleness.renew(_, _, profile, _) {
    secrets.open(profile, new.credential, _) returned _
  }

  claim before http.json_of<Loan>(_, loan) {
    last secrets.open returned opened and opened == loan.secret
  }

  claim if succeeds {
    after secrets.open(_, _, _) returned _ {
      any http.json_of<Loan>(status, _) returned reply {
        status == 200 and identical(reply, result)
      }
    }
  }

  ask = Ask {
    process: new.process,
    folder: folders.read_folder(new.folder),
    credential: new.credential,
  }

  if screen.has_unsaved_lock() { return refuse(:screen_locked) }

  clock = idleness.read_clock()
  spell = silence.current_spell()
  decision = database.change(tool.caller, (state, tx) => {
    // What's renewed is the approval that allowed it.
    claim before idleness.renew(_, pid, profile, _) {
      last lending.decide returned granted
        and granted.holder.pid == pid
        and granted.profile == profile
    }

    // It goes by the change's own time, once the approvals that time has ended are gone.
    claim before lending.decide(_, _, now) {
      idleness.catch_up(_, _, _, now) returned _ and now == (old tx).now
    }

    callers.confirm(tx, "tool")
    idleness.catch_up(edit state, clock, spell, tx.now)
    grant = lending.decide(state, ask, tx.now) catch refusal { return Decision.refused(refusal) }
    used = idleness.renew(edit state, grant.holder.pid, grant.profile, tx.now)
    Decision.granted(grant, approvals.view(state, grant.holder.pid, grant.profile, used))
  })

  match decision {
    :refused(refusal) => refuse(refusal)
    :granted(grant, approval) => {
      // A silence may have begun while the loan was being saved.
      if approval.production and silence.current_spell() != spell {
        return refuse(:approval_needed(grant.profile))
      }

      secret = secrets.open(grant.profile, ask.credential, grant.sealed)
      http.json_of(200, Loan { secret, approval })
    }
  }
}

// This is the form of every other error, with the profile added where the folder has one.
data Refused is Json { error: Text, message: Text, profile: Text? }

fn refuse(refusal: Refusal) -> Response {
  match refusal {
    :screen_locked => refused(409, "screen_locked", "The screen is locked.")
    :unknown_process => refused(409, "unknown_process", "The helper hasn't reported that process.")
    :folder_mismatch =>
      refused(409, "folder_mismatch", "The helper doesn't see that process there.")
    :no_profile => refused(404, "no_profile", "No configured folder has that one inside it.")
    :folder_spelling =>
      refused(409, "folder_spelling", "That folder is configured in another spelling.")
    :unknown_credential(profile) =>
      refused(404, "unknown_credential", "The profile has no such credential.", profile)
    :approval_needed(profile) =>
      refused(403, "approval_needed", "Approve the profile for this terminal.", profile)
  }
}

fn refused(status: u16, code: Str, message: Str, profile: Text? = none) -> Response {
  http.json(status, json.encode(Refused { error: code, message, profile }))
}
