// Proves that a reply doesn't depend on a secret that it isn't lending. Nothing calls this code.
// Each function makes a reply, replaces any one secret with any other, and makes the reply again.
//
// The list of a profile's credentials walks the table that changes, which a proof can't follow.
// secrecy.tests compares that, and every other route.
import ./approvals
import ./folders
import ./lending { Ask }
import ./pages { Wanted }
import ./profiles
import ./readings { Readings }
import ./reports
import ./requests
import ./secrets { Sealed }
import ./state { ClockReading, State }

pub data Swap { profile: Text, name: Text, other: Sealed }

pub type Outcome<T, E> = replied(T) | refused(E)

// Makes a reply or its failure a value, so that two can be compared.
pub fn outcome<T, E>(reply: fn() -> T fails E) -> Outcome<T, E> {
  :replied(reply() catch failure { return :refused(failure) })
}

fn replace_secret(edit state: State, swap: Swap) {
  key = (swap.profile, swap.name)
  if state.credentials.has(key) { state.credentials.put(key, swap.other) }
}

pub fn status_tells_nothing(edit state: State, swap: Swap, readings: Readings) -> ProofOnly<Bool>
    fails nothing {
  claim result

  before = approvals.status_at(state, readings)
  replace_secret(edit state, swap)
  after = approvals.status_at(state, readings)
  proof_only(identical(before, after))
}

pub fn profiles_tell_nothing(edit state: State, swap: Swap, wanted: Wanted) -> ProofOnly<Bool>
    fails nothing {
  claim result

  before = profiles.page(state, wanted)
  replace_secret(edit state, swap)
  after = profiles.page(state, wanted)
  proof_only(identical(before, after))
}

pub fn folders_tell_nothing(edit state: State, swap: Swap, wanted: Wanted) -> ProofOnly<Bool>
    fails nothing {
  claim result

  before = folders.page(state, wanted)
  replace_secret(edit state, swap)
  after = folders.page(state, wanted)
  proof_only(identical(before, after))
}

pub fn processes_tell_nothing(edit state: State, swap: Swap, wanted: Wanted) -> ProofOnly<Bool>
    fails nothing {
  claim result

  before = reports.page(state, wanted)
  replace_secret(edit state, swap)
  after = reports.page(state, wanted)
  proof_only(identical(before, after))
}

pub fn requests_tell_nothing(edit state: State, swap: Swap, clock: ClockReading) -> ProofOnly<Bool>
    fails nothing {
  claim result

  before = requests.list_at(state, clock)
  replace_secret(edit state, swap)
  after = requests.list_at(state, clock)
  proof_only(identical(before, after))
}

// A loan is refused in the same way, or granted in the same way, unless it grants that very secret.
pub fn other_loans_tell_nothing(
  edit state: State,
  swap: Swap,
  ask: Ask,
  now: Moment,
) -> ProofOnly<Bool> fails nothing {
  claim result

  before = outcome(() => lending.decide(state, ask, now))
  replace_secret(edit state, swap)
  after = outcome(() => lending.decide(state, ask, now))
  if before is :replied(grant) and grant.profile == swap.profile and ask.credential == swap.name {
    return proof_only(after is :replied(_))
  }

  proof_only(identical(before, after))
}
