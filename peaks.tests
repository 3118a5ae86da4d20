test "every stretch has the highest that a plain look finds" (numbers: List<Int>) {
  peaks = Peaks(numbers)
  for to in 0..=numbers.size {
    for from in 0..=to {
      expect peaks.highest(from, to) == max(numbers[from..to].max() else 0, 0)
    }
  }
}
