// A list of numbers that gives the least in any range of them, in logarithmic time.

// The numbers are the second half of `tree`, and item n of the first half is the lesser of items 2n
// and 2n + 1.
pub type Minima { tree: List<u32> }

pub fn Minima.of(numbers: [u32]) -> Minima {
  var tree = numbers.repeat(2)
  for at in reverse 1..numbers.size { tree[at] = min(tree[2 * at], tree[2 * at + 1]) }
  Minima { tree }
}

pub fn Minima.least(self, start: Int, end: Int) -> u32 {
  require 0 <= start < end <= @tree.size / 2

  var low = start + @tree.size / 2, high = end + @tree.size / 2, least = @tree[low]
  while low < high {
    if low % 2 == 1 { least = min(least, @tree[low]) }
    if high % 2 == 1 { least = min(least, @tree[high - 1]) }
    low = (low + 1) / 2
    high /= 2
  }

  least
}
