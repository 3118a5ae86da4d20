#!/bin/sh
# Tests the `append` of README.md's second example, on a simulated disk that fails.
. test/support/readme_program.sh

allow_record
block stet 2 > src/main.stet
cat > src/main.tests <<'END'
import system { FakeDisk }
import lab/beamlink/simulation { Point, Pose }

with Fs, Disk, FileInfo, FileControl = FakeDisk.new()

// Each piece has 100 slots, and one trial over them.
fn pieces(count: Size) -> List<List<u8>> {
  pose = Pose { at: Point { x: 4.0, y: 2.8 }, heading: 180.0 }
  var link = Link(), radio = RoomRadio(Room {}, pose, 1), all = List<List<u8>>()
  for at in 0..count {
    with Radio = edit radio {
      for _ in 0..100 { _ = link.step("frame") }
    }

    log = link.take_log()
    trial = Trial { name: "trial {at}", span: Span { start: log.start, end: log.end } }
    all.push(records.save("P07", 100, log, [trial]))
  }

  all
}

fn rows_and_ending(record: [u8]) -> (Int, records.Ending) {
  reading = records.read(record)
  (exclusions.csv(reading, Tolerance { longest: 20, total: 100 }).lines().size - 1, reading.ending)
}

// Its first write stops 9 bytes short.
type TearingDisk { has_torn: Bool = false }

TearingDisk is FileControl {
  fn append(edit self, file: system.OpenFile, data: [u8]) -> FileControl.append {
    if @has_torn { return FileControl.append(file, data) }
    @has_torn = true
    _ = FileControl.append(file, data[..data.size - 9])
    :failed(:full)
  }

  forward reopen, check_write_access_in, open_append, set_crash_log, set_crash_file, make_pipe_in
  forward remove_in, remove_folder_in, rename_new_in, swap_in, link_in, symlink_in, any_link_in
  forward chmod_in, chown_in, set_times_in, flock, sync_filesystem, send_to_drive, set_attribute
  forward clone_file
}

test "repairing a torn append keeps the good pieces that follow a damaged one" {
  all = pieces(11)
  var before = all[..10].flat_map(piece => piece)
  in_third = all[0].size + all[1].size + 30
  before[in_third] ^= 1
  Fs.files["P07.record"] = before

  // The appender's own attempt to remove the torn end fails too, which leaves it to the repair.
  Disk.resize.answer_next(:failed(:other))
  var disk = TearingDisk {}
  with FileControl = edit disk { append("P07.record", all[10]) }
  expect disk.has_torn

  var after = io.read("P07.record")
  expect after.size == before.size + all[10].size and after == before + all[10]
  expect rows_and_ending(after) == (2, :unreadable)
  after[in_third] ^= 1
  expect rows_and_ending(after) == (11, :reached_end)
}

// How many calls to the disk work before the next one fails.
type Spell = Int where 0 <= it <= 12

test "whatever a record holds, and however the disk fails, an append removes none of it" (
  rest: List<u8>,
  spells: List<Spell>,
) {
  all = pieces(3)
  before = all[0] + rest + each(all[1], [])
  Fs.files["P07.record"] = before
  Fs.failing_calls = [each(0..25)] + spells.map(spell => Int(spell))
  var is_saved = true
  append("P07.record", all[2]) catch _ { is_saved = false }

  after = Fs.files["P07.record"]
  expect after.starts_with(before)
  if is_saved { expect after == before + all[2] }
}
END

stet test --thorough
