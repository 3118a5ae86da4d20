// The other paths that the link knows of, strongest first. They're mostly reflections off walls.

import ./beams { Nudge, Pair, Path }

// The direct path and four walls make five paths, one of which is in use.
const capacity = 4

const unused = Path { pair: Pair { base: 0, headset: 0 }, strength: 0 }

// A fallback takes five checks, and one to four fallbacks all go into twelve.
const check_cycle = 5 * 12

type CheckCount = u8 where it < check_cycle

pub type Fallbacks { items: [Path; capacity], size: Size, checks: CheckCount }
  where size <= capacity
  claim every j in 0..@size {
    every i in 0..j { @items[i].strength >= @items[j].strength }
  }

pub fn Fallbacks.new() -> Fallbacks { Fallbacks { items: [unused; capacity], size: 0, checks: 0 } }

pub fn Fallbacks.paths(self) -> [Path] { @items[..@size] }

// Keeps a path, unless a fallback that's at least as strong arrives from about the same direction,
// or there's no room because all are at least as strong.
pub fn Fallbacks.remember(edit self, path: Path) {
  if @paths().any(kept => kept.pair.arrives_near(path.pair) and kept.strength >= path.strength) {
    return
  }

  @forget_near(path.pair)
  at = @paths().find_where(kept => kept.strength < path.strength) else @size
  if at == capacity { return }
  @size = min(@size + 1, capacity)
  for i in reverse at + 1..@size { @items[i] = @items[i - 1] }
  @items[at] = path
}

pub fn Fallbacks.forget(edit self, pair: Pair) {
  if @paths().find_where(kept => kept.pair == pair) is some(at) { @remove(at) }
}

pub fn Fallbacks.forget_near(edit self, pair: Pair) {
  while @paths().find_where(kept => kept.pair.arrives_near(pair)) is some(at) {
    decreases @size

    @remove(at)
  }
}

pub fn Fallbacks.take_strongest(edit self) -> Path? {
  claim result == (old self).paths().first()
  claim @paths() == (old self).paths()[min(1, old @size)..]

  strongest = try @paths().first()
  @remove(0)
  strongest
}

// Goes through the fallbacks in turn, returning each one's four neighbors and then its own pair. So
// one that has drifted is followed before it can be found too weak and dropped.
pub fn Fallbacks.next_to_check(edit self) -> Pair? {
  if @size == 0 { return none }
  pair = @items[Int(@checks) / 5 % @size].pair
  nudge = Nudge.all.get(@checks % 5)
  @checks = (@checks + 1) % check_cycle
  pair.nudged(nudge else return pair)
}

pub fn Fallbacks.nudge_all(edit self, nudge: Nudge) {
  for i in 0..@size { @items[i].pair = @items[i].pair.nudged(nudge) }
}

fn Fallbacks.remove(edit self, at: Size) {
  require at < @size

  for i in at + 1..@size { @items[i - 1] = @items[i] }
  @size -= 1
}
