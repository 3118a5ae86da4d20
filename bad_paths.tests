// Checks what the link does about a bad path, which answers probes and acknowledges no frame.
import ./beamlink { Link, Path }
import ./ideal { IdealRadio, path_at, run }

const a = path_at(3, 5, 30)
const b = path_at(12, 20, 20)
const c = path_at(26, 12, 15)

// Runs the link until it carries a frame on this path. Returns false if that takes too long.
fn carries_on(path: Path, edit link: Link, edit radio: IdealRadio, slots: Size) -> Bool {
  for _ in 0..slots {
    if run(edit link, edit radio, 1) == [:carried] and link.path == path { return true }
  }

  false
}

test "a new link gets off a bad path, and carries frames on a weaker one" {
  var link = Link(), radio = IdealRadio { paths: [a, b], bad: [a] }
  expect carries_on(b, edit link, edit radio, 300)
}

test "a new link gets past two bad paths" {
  var link = Link(), radio = IdealRadio { paths: [a, b, c], bad: [a, b] }
  expect carries_on(c, edit link, edit radio, 300)
}

test "when every path is bad, the link comes back as soon as one heals" {
  (paths, healed) = each(([a, b][..], b), ([a, b][..], a), ([a][..], a))
  var link = Link(), radio = IdealRadio { paths, bad: paths }
  expect not run(edit link, edit radio, 100_000).has(:carried)
  radio.bad.retain(path => path != healed)
  expect carries_on(healed, edit link, edit radio, 300)
}
