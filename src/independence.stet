// Proves that requests have no say in a loan, and that revoked approvals have none in a loan or the
// status. Nothing calls this code. Each function makes a reply, replaces one of those tables with
// any other, and makes the reply again.
import ./approvals
import ./lending { Ask }
import ./readings { Readings }
import ./secrecy { outcome }
import ./state { State }

pub fn loans_ignore_requests(
  edit state: State,
  other: State,
  ask: Ask,
  now: Moment,
) -> ProofOnly<Bool> fails nothing {
  claim result

  before = outcome(() => lending.decide(state, ask, now))
  state.requests = copy other.requests
  after = outcome(() => lending.decide(state, ask, now))
  proof_only(identical(before, after))
}

pub fn revoked_approvals_do_nothing(
  edit state: State,
  other: State,
  ask: Ask,
  readings: Readings,
) -> ProofOnly<Bool> fails nothing {
  claim result

  loan_before = outcome(() => lending.decide(state, ask, readings.clock.date))
  status_before = approvals.status_at(state, readings)
  state.revoked = copy other.revoked
  loan_after = outcome(() => lending.decide(state, ask, readings.clock.date))
  status_after = approvals.status_at(state, readings)
  proof_only(identical(loan_before, loan_after) and identical(status_before, status_after))
}
