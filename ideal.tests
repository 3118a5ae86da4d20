// A radio for tests, whose beams hear the strongest path that they cover and nothing else.
import ./beamlink { Link, Outcome, Pair, Path, Radio, Strength }
import ./steps { run_steps }

pub data IdealRadio {
  paths: List<Path>,
  is_searchable: Bool = true,  // If not, only narrow beams hear anything.
  bad: List<Path> = [],        // Those of the paths that answer probes, and acknowledge no frame.
  probed: List<Pair> = [],
  received: List<List<u8>> = [],
}

pub IdealRadio is Radio {
  fn probe(edit self, pair: Pair) -> Strength? {
    @probed.push(pair)
    if @is_searchable or pair.width == :narrow { hear(@paths, pair) } else { none }
  }

  fn send(edit self, pair: Pair, frame: [u8]) -> Strength? {
    if @bad.any(path => path.pair == pair) { return none }
    strength = try hear(@paths, pair)
    @received.push(frame)
    strength
  }
}

pub fn IdealRadio.add_bad(edit self, path: Path) {
  @paths.push_unique(path)
  @bad.push(path)
}

pub fn hear(paths: [Path], pair: Pair) -> Strength? {
  paths.filter(path => covers(pair, path.pair)).map(path => path.strength).max()
}

fn covers(pair: Pair, narrow: Pair) -> Bool {
  size = Int(pair.width.directions)
  0 <= Int(narrow.base) - pair.base < size and 0 <= Int(narrow.headset) - pair.headset < size
}

pub fn path_at(base: u8, headset: u8, strength: Strength) -> Path {
  Path { pair: Pair { base, headset }, strength }
}

pub fn run(
  edit link: Link,
  edit radio: IdealRadio,
  slots: Size,
  frame: Str = "frame",
) -> List<Outcome> {
  with Radio = edit radio { run_steps(edit link, slots, frame) }
}

pub fn times(count: Size, outcome: Outcome) -> List<Outcome> { List.filled(count, outcome) }
