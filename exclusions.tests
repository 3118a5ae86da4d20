import ./envelope
import ./records { read, save }
import ./sample_session { first_log, first_piece, second_piece, trial_at }
import ./slot_log { Gap, Parts, from_parts, starting_at }

const usual = Tolerance { longest: 20, total: 100 }

const warm_up = "P07,warm-up,0.000,50.000,1,2.800,2.800,0.000,exclude"
const maze_1 = "P07,maze 1,50.000,100.000,1,2.500,2.500,2.500,exclude"
const maze_1_unknown = "P07,maze 1,50.000,100.000,,,,,unknown"
const maze_2 = "P07,maze 2,150.000,50.000,1,0.200,0.200,0.000,keep"
const late = "P07,late,190.000,20.000,,,,,unknown"

fn table_of(rows: [Str]) -> Text {
  var text =
    "session,trial,start_ms,length_ms,interruptions,longest_ms,total_ms,skipped_ms,verdict\n"
  for row in rows { text.add("{row}\n") }
  text
}

test "the table has a row for each trial, judged on the joined log" {
  reading = read(first_piece() + second_piece())
  tolerance =
    each(usual, Tolerance { longest: 30, total: 24 }, Tolerance { longest: 24, total: 25 })
  expect csv(reading, tolerance) == table_of([warm_up, maze_1, maze_2, late])
}

test "a trial that's exactly at the tolerance is kept" {
  expect csv(read(first_piece() + second_piece()), Tolerance { longest: 25, total: 25 })
    == table_of([warm_up, "P07,maze 1,50.000,100.000,1,2.500,2.500,2.500,keep", maze_2, late])
}

fn cut_or_changed(piece: [u8]) -> List<u8> {
  at = each(0..piece.size)
  var damaged = copy piece
  if at > 0 and each(true, false) { damaged.truncate(at) } else { damaged[at] ^= 1 }
  damaged
}

test "a trial that reaches into a damaged piece is unknown, and that piece's trials are absent" {
  expect csv(read(first_piece() + cut_or_changed(second_piece())), usual)
    == table_of([warm_up, maze_1_unknown])
}

test "a record whose first piece is damaged gives the header alone, as an empty one does" {
  expect csv(read(cut_or_changed(first_piece()) + second_piece()), usual) == table_of([])
  expect csv(read([]), usual) == table_of([])
}

test "a piece that doesn't follow on adds nothing to the table" {
  next = each(
    first_piece(),
    save("P07", 100, starting_at(2000, 20), [trial_at("extra", 0, 10)]),
    second_piece(session: "P08"),
    second_piece(slot_micros: 125),
  )
  expect csv(read(first_piece() + next), usual) == table_of([warm_up, maze_1_unknown])
}

test "a later piece by itself gives its own rows" {
  expect csv(read(second_piece()), usual) == table_of([maze_2, late])
}

test "a piece with an empty log can add trials, which may overlap or have no slots" {
  third = save("P07", 100, starting_at(2000, 20), [
    trial_at("both", 500, 2000),
    trial_at("none", 700, 700),
  ])
  expect csv(read(first_piece() + second_piece() + third), usual) == table_of([
    warm_up,
    maze_1,
    maze_2,
    late,
    "P07,both,50.000,150.000,2,2.500,2.700,2.500,exclude",
    "P07,none,70.000,0.000,0,0.000,0.000,0.000,keep",
  ])
}

test "times are exact, however large" {
  far = trial_at("far", 4_000_000_000_000_000_001, 4_000_000_000_000_000_002)
  piece = save("P07", 125, first_log(), [trial_at(`left, "fast"`, 501, 1003), far])
  expect csv(read(piece), usual) == table_of([
    `P07,"left, ""fast""",62.625,62.750,1,0.375,0.375,0.375,keep`,
    "P07,far,500000000000000000.125,0.125,,,,,unknown",
  ])
}

test ms {
  1, 1                       => "0.001"
  1001, 10                   => "10.010"
  Int.max_value(), 999_999   => "9223362813482738952224.193"
  Int.max_value(), 1_000_000 => "9223372036854775807000.000"
}

test cell {
  ""              => ""
  " Küche; 'a'\t" => " Küche; 'a'\t"
  "\u{feff}=1+1"  => "\u{feff}=1+1"
  "a,b"           => `"a,b"`
  `"`             => `""""`
  "a\rb"          => "\"a\rb\""
  "a\nb"          => "\"a\nb\""
}

test "the session's name is quoted like a trial's" {
  expect csv(read(save("P07, again", 100, first_log(), [trial_at("", 28, 40)])), usual)
    == table_of([`"P07, again",,2.800,1.200,0,0.000,0.000,0.000,keep`])
}

test "no forged change to a piece's contents crashes the reading or the table" {
  first = first_piece()
  second = second_piece()
  var contents = copy (envelope.open(second) else panic("unreadable")).contents
  at = each(0..contents.size)
  for byte in 0..=255 {
    contents[at] = u8(byte)
    forged = envelope.wrap(contents)
    expect csv(read(first + forged), usual).starts_with(table_of([warm_up]))
    expect csv(read(forged), usual).starts_with(table_of([]))
  }
}

test "a forged log of the greatest possible length gets its table" {
  end = Int.max_value()
  gaps: List<Gap> = [
    Gap { first: 0, last: 1 << 62, stride: 2, outcome: :upkeep },
    Gap { first: (1 << 62) + 1, last: end - 1, stride: 1, outcome: :skipped },
  ]

  log = from_parts(Parts { start: 0, end, gaps, upkeep_period: 2 }) else panic("invalid")
  piece = save("P07", 1_000_000, log, [trial_at("all", 0, end)])
  longest = "4611686018427387903000.000"
  expect csv(read(piece), usual) == table_of([
    "P07,all,0.000,9223372036854775807000.000,1,{longest},{longest},4611686018427387902000.000,exclude",
  ])
}
