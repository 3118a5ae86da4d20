// Laws about whole runs of a link. This file is only here for its proofs, and can't be imported.
import ./beamlink { Link, Outcome, Radio }

pub type Action = step(List<u8>) | skip(u32) | take_log

// From any state, whatever the radio answers and however often the link drops, the probes that are
// made while it's up take at most one step in each period, rounded up.
pub fn count_upkeep(edit link: Link, actions: [Action]) -> Int {
  spec period = (old link).options.probe_period
  claim result * period < actions.count(action => action is :step(_)) + period

  var probes = 0
  for at, action in actions {
    invariant probes * period <= actions[..at].count(each => each is :step(_)) + link.sends_due

    match action {
      :step(frame) => if link.step(frame) == :upkeep { probes += 1 }
      :skip(count) => link.skip(count)
      :take_log => _ = link.take_log()
    }
  }

  probes
}

// Runs a link that's down for this many slots, or until it's up. Its probes begin with its
// fallbacks, strongest first, and it doesn't search until it has tried them all.
pub fn recover(edit link: Link, frame: [u8], slots: Size) -> List<Outcome> {
  spec ranked = (old link).fallbacks()
  claim result.size == slots or link.is_up()
  claim Radio.probe.calls.size == result.size
  claim every at, outcome in result {
    if at < ranked.size {
      outcome == :fallback and Radio.probe.calls[at].args.pair == ranked[at].pair
    } else {
      outcome == :search
    }
  }

  var outcomes = List<Outcome>()
  while outcomes.size < slots and not link.is_up() {
    invariant outcomes.size <= slots and Radio.probe.calls.size == outcomes.size
    invariant link.fallbacks() == ranked[min(outcomes.size, ranked.size)..]

    // The probes so far have gone down the ranking, and then on to the search.
    invariant every at, outcome in outcomes {
      if at < ranked.size {
        outcome == :fallback and Radio.probe.calls[at].args.pair == ranked[at].pair
      } else {
        outcome == :search
      }
    }

    outcomes.push(link.step(frame))
  }

  outcomes
}
