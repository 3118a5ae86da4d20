// How the link goes down at a blockage, and comes up again. It tries its reserves first, and then
// searches.

part of beamlink

fn Link.go_down(edit self, pair: Pair) {
  proved require @is_on(pair)

  if not @is_acknowledged { @failures.record(pair) }
  @is_acknowledged = false
  @path = none
  @misses = 0

  // What the search had heard is from before the blockage.
  @search = Search(@options.usable)
  @candidate = none
}

// Spends a slot on getting the link up again. Each reserve gets one try, and then is forgotten.
fn Link.recover(edit self) -> Outcome {
  proved require not @is_up()
  claim if (old self).fallbacks().first() is some(strongest) {
    if Radio.probe(strongest.pair) called {
      @fallbacks() == (old self).fallbacks()[1..]
    } else {
      every fallback in (old self).fallbacks() { @accounts_for(fallback) }
    }
  }

  claim if (old self).trusts_fallbacks() { @trusts_fallbacks() }
  claim if old @in_reserve.previous is some(previous) {
    result == :fallback
      and @in_reserve.previous
        == if Radio.probe(previous.pair) called { none } else { some(previous) }
  }

  if @in_reserve.take_next() is some(reserve) {
    if @probe(reserve.pair) is some(strength) { @connect(Path { pair: reserve.pair, strength }) }
    return :fallback
  }

  // A suspect has to wait until the search has been through all the other paths.
  if @advance_search() is some(found)
      and (@has_searched_all or not @failures.suspects(found.pair)) {
    @connect(found)
  }

  if not @is_up() and @search.is_between_rounds() { @has_searched_all = true }
  :search
}

fn Link.connect(edit self, path: Path) {
  proved require not @is_up()
    and path.pair.width == :narrow
    and @in_reserve.previous?.pair != path.pair
  claim @path == if path.strength >= @options.usable { some(path) } else { old @path }
  claim every fallback in (old self).fallbacks() { @accounts_for(fallback) }
  claim if every fallback in (old self).fallbacks() { not fallback.pair.arrives_near(path.pair) } {
    @fallbacks() == (old self).fallbacks()
  }

  if path.strength < @options.usable { return }
  @path = path
  @in_reserve.fallbacks.forget_near(path.pair)
}
