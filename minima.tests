test "the least of a range is what a scan finds" (numbers: List<u32>) {
  minima = Minima.of(numbers)
  for end in 1..=numbers.size {
    for start in 0..end { expect minima.least(start, end) == numbers[start..end].min() }
  }
}
