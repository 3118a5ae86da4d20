// A short session for tests. The link runs 1,000 steps and skips 15 slots, and then skips 10 more
// and runs 975 steps. The frames in slots 1700 and 1701 are lost.
import ./beamlink { Link, SlotLog }
import ./ideal { IdealRadio, path_at, run }
import ./pieces { Trial }
import ./records
import ./trials { Span }

pub fn trial_at(name: Str, start: Int, end: Int) -> Trial {
  Trial { name, span: Span { start, end } }
}

// The log of slots 0 up to 1015.
pub fn first_log() -> SlotLog { after_first_half().0.log }

// The log of slots 1015 up to 2000.
pub fn second_log() -> SlotLog {
  var (link, radio) = after_first_half()
  _ = link.take_log()
  run_second_half(edit link, edit radio)
  link.take_log()
}

// The log of slots 0 up to 2000, from a link whose log was never taken.
pub fn whole_log() -> SlotLog {
  var (link, radio) = after_first_half()
  run_second_half(edit link, edit radio)
  link.log
}

pub fn first_piece() -> List<u8> {
  records.save("P07", 100, first_log(), [
    trial_at("warm-up", 0, 500),
    trial_at("maze 1", 500, 1500),
  ])
}

pub fn second_piece(session: Str = "P07", slot_micros: Int = 100) -> List<u8> {
  trials = [trial_at("maze 2", 1500, 2000), trial_at("late", 1900, 2100)]
  records.save(session, slot_micros, second_log(), trials)
}

fn after_first_half() -> (Link, IdealRadio) {
  var link = Link(), radio = IdealRadio { paths: [path_at(3, 5, 30)] }
  _ = run(edit link, edit radio, 1000)
  link.skip(15)
  (link, radio)
}

fn run_second_half(edit link: Link, edit radio: IdealRadio) {
  link.skip(10)
  _ = run(edit link, edit radio, 675)
  radio.bad = radio.paths
  _ = run(edit link, edit radio, 2)
  radio.bad = []
  _ = run(edit link, edit radio, 298)
}
