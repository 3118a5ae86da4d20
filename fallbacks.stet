// The other paths that the link knows of, strongest first. They're mostly reflections off walls.

import ./beams { Nudge, Pair, Path }
import ./failures { Failures }

// The direct path and four walls make five paths, one of which is in use.
const capacity = 4

const unused = Path { pair: Pair { base: 0, headset: 0 }, strength: 0 }

// A fallback takes five checks, and one to four fallbacks all go into twelve.
const check_cycle = 5 * 12

type CheckCount = u8 where it < check_cycle

pub type Fallbacks {
  items: [Path; capacity],
  size: Size,
  checks: CheckCount,
  pub readonly center: Pair,  // Where the fallback that's being checked was when its turn began.
} where size <= capacity
  claim every j in 0..@size {
    every i in 0..j { @items[i].strength >= @items[j].strength }
  }

  // No two arrive from about the same direction, where one arm would block both.
  claim every j in 0..@size {
    every i in 0..j { not @items[i].pair.arrives_near(@items[j].pair) }
  }

pub fn Fallbacks.new() -> Fallbacks {
  Fallbacks { items: [unused; capacity], size: 0, checks: 0, center: unused.pair }
}

pub fn Fallbacks.paths(self) -> [Path] {
  claim result.size == @size and every i in 0..@size { result[i] == @items[i] }

  @items[..@size]
}

// Whether a fallback that's at least as strong as this path arrives from about the same direction,
// which may be the path itself, or there's no room because all four are at least as strong.
pub spec fn makes_needless(paths: [Path], path: Path) -> Bool {
  paths.any(kept => kept.pair.arrives_near(path.pair) and kept.strength >= path.strength)
    or (paths.size == 4 and paths.all(kept => kept.strength >= path.strength))
}

// Keeps a path, unless the fallbacks make it needless.
pub fn Fallbacks.remember(edit self, path: Path) {
  spec before = (old self).paths()
  claim if makes_needless(before, path) { @paths() == before } else { @paths().has(path) }

  // It invents no fallback, and drops one only for others that are at least as good.
  claim every kept in @paths() { kept == path or before.has(kept) }
  claim every earlier in before { makes_needless(@paths(), earlier) }

  if @paths().any(kept => kept.pair.arrives_near(path.pair) and kept.strength >= path.strength) {
    return
  }

  @forget_near(path.pair)
  at = @paths().find_where(kept => kept.strength < path.strength) else @size
  if at == capacity { return }
  spec rest = @paths()
  @size = min(@size + 1, capacity)
  for i in reverse at + 1..@size { @items[i] = @items[i - 1] }
  @items[at] = path

  // The others have only moved along. If the fourth fell off the end, all four are at least as
  // strong.
  prove every i in 0..min(rest.size, 3) {
    @paths()[if i < at { i } else { i + 1 }] == rest[i]
  }

  prove if rest.size == 4 { makes_needless(@paths(), rest[3]) }
}

pub fn Fallbacks.forget(edit self, pair: Pair) {
  claim every kept in @paths() { (old self).paths().has(kept) and kept.pair != pair }
  claim every earlier in (old self).paths() { earlier.pair == pair or @paths().has(earlier) }

  if @paths().find_where(kept => kept.pair == pair) is some(at) { @remove(at) }
}

pub fn Fallbacks.forget_near(edit self, pair: Pair) {
  spec before = (old self).paths()
  claim every kept in @paths() { before.has(kept) and not kept.pair.arrives_near(pair) }
  claim every earlier in before { earlier.pair.arrives_near(pair) or @paths().has(earlier) }
  claim if not before.any(earlier => earlier.pair.arrives_near(pair)) { identical(self, old self) }

  while @paths().find_where(kept => kept.pair.arrives_near(pair)) is some(at) {
    decreases @size

    @remove(at)
  }
}

pub fn Fallbacks.forget_suspects(edit self, failures: Failures) {
  spec before = (old self).paths()
  claim every kept in @paths() { before.has(kept) and not failures.suspects(kept.pair) }
  claim every earlier in before { failures.suspects(earlier.pair) or @paths().has(earlier) }

  while @paths().find_where(kept => failures.suspects(kept.pair)) is some(at) {
    decreases @size

    @remove(at)
  }
}

pub fn Fallbacks.take_strongest(edit self) -> Path? {
  claim result == (old self).paths().first()
  claim @paths() == (old self).paths()[min(1, old @size)..]

  strongest = try @paths().first()
  @remove(0)
  strongest
}

// Goes through the fallbacks in turn, returning each one's own pair and then its four neighbors, so
// that they're compared with what it measures now. They're returned even if it has been dropped
// meanwhile, since it may only have drifted to one of them.
pub fn Fallbacks.next_to_check(edit self) -> Pair? {
  claim @paths() == (old self).paths()

  nudge = Nudge.all.get(Int(@checks) % 5 - 1)
  if nudge is none {
    if @size == 0 { return none }
    @center = @items[Int(@checks) / 5 % @size].pair
  }

  @checks = (@checks + 1) % check_cycle
  @center.nudged(nudge else return @center)
}

pub fn Fallbacks.nudge_all(edit self, nudge: Nudge) {
  claim @size == old @size
  claim every i, was in (old self).paths() {
    @paths()[i] == Path { ..was, pair: was.pair.nudged(nudge) }
  }

  @center = @center.nudged(nudge)
  for i in 0..@size { @items[i].pair = @items[i].pair.nudged(nudge) }
}

fn Fallbacks.remove(edit self, at: Size) {
  require at < @size
  claim @paths() == (old self).paths().without(at)

  for i in at + 1..@size { @items[i - 1] = @items[i] }
  @size -= 1
}
