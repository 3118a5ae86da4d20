// Laws about whole runs of a link. This file is only here for its proofs, and can't be imported.
import ./beamlink { Link, Outcome, Period, Radio }

pub type Action = step(List<u8>) | skip(u32) | take_log | set_probe_period(Period)

// From any state, whatever the radio answers and however often the link drops, the probes that are
// made while it's up take at most one step in each period, rounded up. If the period changes, that
// goes for the shortest one that the link has, so no run of changes earns a probe.
pub fn count_upkeep(edit link: Link, actions: [Action], shortest: Period) -> Int {
  require link.options.probe_period >= shortest
  require every action in actions {
    if action is :set_probe_period(period) { period >= shortest }
  }

  claim result * shortest < actions.count(action => action is :step(_)) + shortest

  var probes = 0
  for at, action in actions {
    invariant link.options.probe_period >= shortest
    invariant probes * shortest
      <= actions[..at].count(each => each is :step(_))
        + max(shortest - 1 - link.sends_since_probe, 0)

    match action {
      :step(frame) => if link.step(frame) == :upkeep { probes += 1 }
      :skip(count) => link.skip(count)
      :take_log => _ = link.take_log()
      :set_probe_period(period) => link.set_probe_period(period)
    }
  }

  probes
}

// Runs a link that's down for this many slots, or until it's up. Its probes begin with its
// fallbacks and any working path that it left, strongest first, and it doesn't search until it has
// tried them all.
pub fn recover(edit link: Link, frame: [u8], slots: Size) -> List<Outcome> {
  spec ranked = (old link).reserves()
  claim result.size == slots or link.is_up()
  claim Radio.probe.calls.size == result.size
  claim every at, outcome in result {
    if at < ranked.size {
      outcome == :fallback and Radio.probe.calls[at].args.pair == ranked[at].pair
    } else {
      outcome == :search
    }
  }

  var outcomes = List<Outcome>()
  while outcomes.size < slots and not link.is_up() {
    invariant outcomes.size <= slots and Radio.probe.calls.size == outcomes.size
    invariant link.is_up() or link.reserves() == ranked[min(outcomes.size, ranked.size)..]

    // The probes so far have gone down the ranking, and then on to the search.
    invariant every at, outcome in outcomes {
      if at < ranked.size {
        outcome == :fallback and Radio.probe.calls[at].args.pair == ranked[at].pair
      } else {
        outcome == :search
      }
    }

    outcomes.push(link.step(frame))
  }

  outcomes
}
