// What a link that's up does with the probes in its budget. It follows the path in use, keeps its
// fallbacks fresh, looks for more, and swaps to any path that's clearly stronger.

part of beamlink

type Chore =
  | track(Nudge)  // Try a neighbor of the pair that's in use.
  | refresh       // Measure a fallback, or one of its neighbors.
  | survey        // Go on with the search, to find reflections.

type Turn = u8 where it < 16

// What the budget's probes are spent on, in turn. A head turns much faster than its wearer walks
// around the base, so the headset's neighbors are tried more often.
table chore_for(turn: Turn) -> Chore {
  0 or 8            => :track(:headset_left)
  4 or 12           => :track(:headset_right)
  2                 => :track(:base_left)
  10                => :track(:base_right)
  1 or 5 or 9 or 13 => :refresh
  else              => :survey
}

// Spends a slot of the budget.
fn Link.run_upkeep(edit self, current: Path) -> Outcome {
  proved require @path == current
  claim result == :upkeep and @is_up()
  claim if @path == current { @accounts_for_all_but_one((old self).fallbacks()) }
  claim if (old self).has_fallbacks_apart() { @has_fallbacks_apart() }
  claim if (old self).trusts_fallbacks() { @trusts_fallbacks() }
  claim @is_acknowledged == (old @is_acknowledged and @is_on(current.pair))
  claim @in_reserve.previous == (old self).previous_after_upkeep(@path?.pair)
  claim Radio.probe.calls.size == 1 and Radio.send never called
  claim @sends_since_probe == 0
  claim if @path is some(to) and to != current {
    (old self).prefers(to, current)
      and every Radio.probe(pair) returned reading { pair == to.pair and reading == to.strength }
  }

  claim every nudge: Nudge {
    if nudge.headset != 0 and @is_on(current.pair.nudged(nudge)) {
      every fallback in (old self).fallbacks() {
        @accounts_for(Path { ..fallback, pair: fallback.pair.nudged(nudge) })
      }
    }
  }

  chore = chore_for(@turn)
  @turn = (@turn + 1) % 16
  match chore {
    :track(nudge) => @track(current, nudge)
    :refresh => @refresh(current)
    :survey => @survey(current)
  }

  :upkeep
}

fn Link.track(edit self, current: Path, nudge: Nudge) {
  proved require @path == current
  claim @in_reserve.previous == (old self).previous_after_upkeep(@path?.pair)
  claim if (old self).trusts_fallbacks() { @trusts_fallbacks() }

  // The link moves just when the neighbor is stronger by more than the margin, and needn't wait.
  claim Radio.probe(current.pair.nudged(nudge)) called
  claim every Radio.probe(probed) returned reading {
    if reading is some(strength)
        and strength > current.strength + @options.switch_margin
        and @may_swap_to(probed) {
      @path == Path { pair: probed, strength }
    } else {
      @path == old @path and @fallbacks() == (old self).fallbacks()
    }
  }

  // The fallbacks turn with the headset, and stay where they are after a move at the base.
  claim if @path != current {
    every fallback in (old self).fallbacks() {
      @accounts_for(
        if nudge.headset == 0 {
          fallback
        } else {
          Path { ..fallback, pair: fallback.pair.nudged(nudge) }
        }
      )
    }
  }

  pair = current.pair.nudged(nudge)
  neighbor = Path { pair, strength: @probe(pair) else return }
  if not @prefers(neighbor, current) { return }

  // A move at the headset is mostly a turn of the head, which moves every path alike.
  if nudge.headset != 0 {
    @in_reserve.fallbacks.nudge_all(nudge)
    @in_reserve.fallbacks.forget_suspects(@failures)
  }

  @switch(current, neighbor)
}

fn Link.refresh(edit self, current: Path) {
  proved require @path == current
  claim if (old self).has_fallbacks_apart() { @has_fallbacks_apart() }
  claim @in_reserve.previous == (old self).previous_after_upkeep(@path?.pair)
  claim if (old self).trusts_fallbacks() { @trusts_fallbacks() }
  claim @is_acknowledged == (old @is_acknowledged and @is_on(current.pair))
  claim @accounts_for_all_but_one((old self).fallbacks())

  // A fallback is only given up on if it was the one that was probed.
  claim every fallback in (old self).fallbacks() {
    Radio.probe(fallback.pair) called or @accounts_for(fallback)
  }

  if @in_reserve.fallbacks.next_to_check() is some(pair) and not pair.is_neighbor_of(current.pair) {
    @measure(current, pair)
  } else {
    @survey(current)
  }
}

fn Link.survey(edit self, current: Path) {
  proved require @path == current
  claim if (old self).has_fallbacks_apart() { @has_fallbacks_apart() }
  claim @in_reserve.previous == (old self).previous_after_upkeep(@path?.pair)
  claim if (old self).trusts_fallbacks() { @trusts_fallbacks() }
  claim @is_acknowledged == (old @is_acknowledged and @is_on(current.pair))
  claim @accounts_for_all_but_one((old self).fallbacks())
  claim every fallback in (old self).fallbacks() {
    Radio.probe(fallback.pair) called or @accounts_for(fallback)
  }

  if @candidate.take() is some(pair) and not pair.is_neighbor_of(current.pair) {
    return @measure(current, pair)
  }

  found = @advance_search() else return

  // The search may have heard it several probes ago, which is too long to give up any path on.
  if @prefers(found, current) { @candidate = found.pair } else { @offer_fallback(current, found) }
}

fn Link.measure(edit self, current: Path, pair: Pair) {
  proved require @path == current and pair.width == :narrow

  // Only tracking may move to a neighbor, since the fallbacks have to turn with it.
  proved require not pair.is_neighbor_of(current.pair)

  claim @path is some(path) and (path == current or path.pair == pair)
  claim @in_reserve.previous == (old self).previous_after_upkeep(@path?.pair)
  claim if (old self).trusts_fallbacks() { @trusts_fallbacks() }
  claim @is_acknowledged == (old @is_acknowledged and @is_on(current.pair))
  claim every fallback in (old self).fallbacks() {
    fallback.pair == pair or @accounts_for(fallback)
  }

  if @probe(pair) is some(strength) {
    @consider(current, Path { pair, strength })
  } else {
    @in_reserve.fallbacks.forget(pair)
  }
}

// Takes in a new measurement of a narrow pair, which may be swapped in or kept as a fallback.
fn Link.consider(edit self, current: Path, found: Path) {
  proved require @path == current and found.pair.width == :narrow
  claim if (old self).trusts_fallbacks() { @trusts_fallbacks() }
  claim if (old self).has_fallbacks_apart() { @has_fallbacks_apart() }

  spec is_better = found.strength > current.strength + (old self).options.switch_margin
    and (old self).may_swap_to(found.pair)
  claim @path == if is_better { found } else { current }

  // Whichever of the two isn't used is offered as a fallback, and no other is lost for nothing.
  claim @accounts_for(if is_better { current } else { found })
  claim every fallback in (old self).fallbacks() {
    fallback.pair == found.pair or @accounts_for(fallback)
  }

  @in_reserve.fallbacks.forget(found.pair)
  if @prefers(found, current) { @switch(current, found) } else { @offer_fallback(current, found) }
}

fn Link.switch(edit self, from: Path, to: Path) {
  proved require @path == from and to.pair.width == :narrow
  claim @has_fallbacks_apart()
  claim every fallback in (old self).fallbacks() { @accounts_for(fallback) }

  @in_reserve.note_swap(from, to.pair, has_worked: @is_acknowledged)
  if to.pair != from.pair { @is_acknowledged = false }
  @path = to
  @search.note_swap(to.pair)
  @in_reserve.fallbacks.forget_near(to.pair)
  @offer_fallback(to, from)
}

// Keeps a path as a fallback, if it could stand in for the current one.
fn Link.offer_fallback(edit self, current: Path, other: Path) {
  proved require other.pair.width == :narrow
  claim every earlier in (old self).fallbacks() { makes_needless(@fallbacks(), earlier) }
  claim if (old self).trusts_fallbacks() { @trusts_fallbacks() }

  if other.strength >= @options.usable
      and not other.pair.arrives_near(current.pair)
      and not @failures.suspects(other.pair) {
    @in_reserve.fallbacks.remember(other)
  }
}

fn Link.prefers(self, other: Path, current: Path) -> Bool {
  Int(other.strength) - current.strength > @options.switch_margin and @may_swap_to(other.pair)
}

fn Link.may_swap_to(self, pair: Pair) -> Bool {
  // While frames get through, nothing but the wait holds a pair back.
  claim if @is_acknowledged {
    result == every failure in @failures.items {
      failure.pair != pair or @failures.step - failure.step > @options.retry_after
    }
  }

  not @failures.is_waiting(pair) and not @failures.suspects(pair)
}

// The path that's owed a try, after a routine probe that leaves the link on this pair.
spec fn Link.previous_after_upkeep(self, pair: Pair?) -> Path? {
  owed = if @is_acknowledged { @path } else { @in_reserve.previous }
  if owed?.pair == pair { none } else { owed }
}
