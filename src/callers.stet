// Who may call a route. A caller is known by the name that its token has in the setting TOKENS.
import error
import server/http { SignedIn }
import server/saved_state { Tx }
import server/verbs { NoDatabase }

// The person at the laptop, who sets things up and gives approvals.
pub check Developer { pub caller: SignedIn<Text> }

pub Developer is verbs.Caller<Text> {
  checks = ["developer"]
  fn admit(take by: SignedIn<Text>, _given: (), edit _tx: NoDatabase) -> Developer {
    if by.id != "developer" { fail error.forbidden("This needs the developer's token.") }
    Developer { caller: by }
  }
}

// The trusted program that reports on processes and the screen.
pub check Helper { pub caller: SignedIn<Text> }

pub Helper is verbs.Caller<Text> {
  checks = ["helper"]
  fn admit(take by: SignedIn<Text>, _given: (), edit _tx: NoDatabase) -> Helper {
    if by.id != "helper" { fail error.forbidden("This needs the helper's token.") }
    Helper { caller: by }
  }
}

// A program that asks for a credential.
pub check Tool { pub caller: SignedIn<Text> }

pub Tool is verbs.Caller<Text> {
  checks = ["tool"]
  fn admit(take by: SignedIn<Text>, _given: (), edit _tx: NoDatabase) -> Tool {
    if by.id != "tool" { fail error.forbidden("This needs the tools' token.") }
    Tool { caller: by }
  }
}

// The proofs of `State.rules` can't see which caller a route admitted. So a change that only one
// caller may make begins with this, and they then show that no other change does the same.
pub fn confirm(tx: Tx, name: Str) {
  if tx.user_id != name { panic("the route admits no other caller") }
}
