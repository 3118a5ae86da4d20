// Finds the highest of any stretch of some numbers, in about log n steps.

// A segment tree. Its second half is the numbers, and each node in the first half but node 0 is the
// higher of its two children.
pub type Peaks { pub readonly size: Size, tree: List<Int> }
  claim @tree.size == 2 * @size

pub fn Peaks.new(numbers: [Int]) -> Peaks {
  var tree = List.filled(numbers.size, 0)
  tree.extend(numbers)
  for node in reverse 1..numbers.size { tree[node] = max(tree[2 * node], tree[2 * node + 1]) }
  Peaks { size: numbers.size, tree }
}

// The highest of the numbers at `from` up to `to`, or 0 if none is above that.
pub fn Peaks.highest(self, from: Int, to: Int) -> Int {
  require 0 <= from <= to <= @size

  var best = 0, low = @size + from, high = @size + to
  while low < high {
    // A node at either end whose sibling is outside is counted now, and the rest by their parents.
    if low % 2 == 1 {
      best = max(best, @tree[low])
      low += 1
    }

    if high % 2 == 1 {
      high -= 1
      best = max(best, @tree[high])
    }

    (low, high) = (low / 2, high / 2)
  }

  best
}
