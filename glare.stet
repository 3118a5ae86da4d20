// A beam also hears a strong path that lies just outside it. That glare can outshine a reflection
// that's really inside, and lead the search away from it. This keeps track of where it may come
// from.
//
// Seeing past glare takes more probes, and a wearer who moves is better off with short rounds. So
// the search's finds count only from the next round, and only until the link moves away from them.

import ./beams { Pair, Path, Strength }
import ./failures { Failures }

pub type Glare { usable: Strength, last_round: List<Path>, this_round: List<Path> }

pub fn Glare.new(usable: Strength) -> Glare { Glare { usable, last_round: [], this_round: [] } }

// A path that's too weak to use can't outshine one that's usable.
pub fn Glare.add_find(edit self, found: Path) {
  if found.strength >= @usable { @this_round.push(found) }
}

pub fn Glare.end_round(edit self) {
  swap(edit @last_round, edit @this_round)
  @this_round.clear()
}

// If the link's new pair isn't at or beside any find, the wearer has moved.
pub fn Glare.note_swap(edit self, to: Pair) {
  if (@last_round + @this_round).any(found => to.overhears(found.pair)) { return }
  @last_round.clear()
  @this_round.clear()
}

// Whether this reading may be no more than a suspect, or a path in another wide pair. A link that
// goes down begins a new search, so its suspects are then all that it knows of.
pub fn Glare.may_explain(self, heard: Path, failures: Failures) -> Bool {
  failures.has_suspect_near(heard.pair) or @last_round.any(found => {
    found.strength > heard.strength
      and heard.pair.overhears(found.pair)
      and not heard.pair.shares_wide_pair(found.pair)
  })
}
