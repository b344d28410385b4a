// While the helper is silent a lock can't be heard, so silence ends production approvals.
import ./approvals
import ./callers { Helper }
import ./idleness
import ./state { Pid, Spell, State }

// The helper's routes end with this, once nothing is left that can fail.
pub fn hear(_: Helper) { Calls.hear(idleness.since_boot()) }

pub fn current_spell() -> Spell { Calls.spell_at(idleness.since_boot()) }

// It's kept outside the store, so that a silence counts even if what it ends can't be saved yet.
pub shared port Calls = CallWatch { hear, spell_at }

// Its times are since the laptop started, which counts a sleep and can't be set.
pub type CallWatch { spell: Spell = Spell {}, heard_at: Duration = 0s }

pub fn CallWatch.new() -> CallWatch { CallWatch {} }

const max_quiet = 60s

fn CallWatch.spell_at(edit self, now: Duration) -> Spell {
  claim result == @spell and @heard_at == old @heard_at
  claim result.is_silent() == ((old @spell).is_silent() or now - @heard_at >= 60s)
  claim result.number >= (old @spell).number

  if not @spell.is_silent() and now - @heard_at >= max_quiet { @spell.number += 1 }
  @spell
}

fn CallWatch.hear(edit self, now: Duration) {
  claim not @spell.is_silent() and @heard_at == now

  // A call after a silence never takes up an earlier spell, even if nobody noticed the silence.
  claim if (old @spell).is_silent() or now - old @heard_at >= 60s {
    @spell.number > (old @spell).number
  } else {
    @spell == old @spell
  }

  if @spell_at(now).is_silent() { @spell.number += 1 }
  @heard_at = now
}

// Whether the stored production approvals are over, since there is a silence or has been one.
pub fn has_ended_production(state: State, spell: Spell) -> Bool {
  state.spell().is_silent() or spell.number > state.spell().number
}

// A reading can reach its change after a later one, and then it tells us nothing new.
pub fn catch_up(edit state: State, spell: Spell) {
  claim state.spell().number == max(spell.number, (old state).spell().number)

  // Production approvals end unless the helper has been heard all along. The others stay.
  claim every pid: Pid, profile: Text {
    if (old state).profiles.row(profile)?.is_production == true
        and (state.spell().is_silent() or state.spell() != (old state).spell()) {
      state.approvals.row((pid, profile)) is none and state.revoked.row((pid, profile)) is none
    } else {
      state.approvals.row((pid, profile)) == (old state).approvals.row((pid, profile))
        and state.revoked.row((pid, profile)) == (old state).revoked.row((pid, profile))
    }
  }

  if has_ended_production(state, spell) { approvals.end_production(edit state) }
  if spell.number > state.spell().number { state.spell_mark.put(0, spell) }
}
