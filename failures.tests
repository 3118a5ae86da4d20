fn pair_number(number: Int) -> Pair { Pair { base: u8(number), headset: 0 } }

test "the latest 16 pairs are remembered, however often each of them failed" {
  var failures = Failures(1000)
  for number in List.filled_by(16, at => at) + [15, 15, 0, 16] {
    failures.begin_step()
    failures.record(pair_number(number))
  }

  for number in 0..=16 {
    expect failures.is_waiting(pair_number(number)) == (number != 1)
  }
}

test "the wait covers exactly `retry_after` steps, and a suspect outlasts it until a frame arrives" {
  wait = each(0, 1, 5)
  var failures = Failures(wait)
  failures.begin_step()
  failures.record(pair_number(3))
  for step in 1..=7 {
    failures.begin_step()
    expect failures.is_waiting(pair_number(3)) == (step <= wait)
    expect failures.suspects(pair_number(3))

    var working = copy failures
    working.acknowledge(pair_number(4))
    expect working.suspects(pair_number(3)) == (step <= wait)
  }
}
