// Finds the highest of any stretch of some numbers, in about log n steps.

// A segment tree. Its second half is the numbers, and each node in the first half but node 0 is the
// higher of its two children.
pub type Peaks { pub readonly size: Size, tree: List<Int> }
  claim @tree.size == 2 * @size
  claim every node in 1..@size { @tree[node] == max(@tree[2 * node], @tree[2 * node + 1]) }

pub spec fn Peaks.numbers(self) -> [Int] { @tree[@size..] }

// Whether this is the highest of the numbers, or is 0 if none is above that.
pub spec fn is_highest(peak: Int, numbers: [Int]) -> Bool {
  peak >= 0 and (every number in numbers { number <= peak }) and (peak == 0 or numbers.has(peak))
}

pub fn Peaks.new(numbers: [Int]) -> Peaks {
  claim result.numbers() == numbers

  var tree = List.filled(numbers.size, 0)
  tree.extend(numbers)
  for node in reverse 1..numbers.size {
    invariant tree.size == 2 * numbers.size and tree[numbers.size..] == numbers
    invariant every done in max(node, 1)..numbers.size {
      tree[done] == max(tree[2 * done], tree[2 * done + 1])
    }

    tree[node] = max(tree[2 * node], tree[2 * node + 1])
  }

  Peaks { size: numbers.size, tree }
}

// The highest of the numbers at `from` up to `to`, or 0 if none is above that.
pub fn Peaks.highest(self, from: Int, to: Int) -> Int {
  require 0 <= from <= to <= @size
  claim is_highest(result, @numbers()[from..to])
  claim terminates

  var best = 0, low = @size + from, high = @size + to
  while low < high {
    invariant best >= 0 and 0 <= low <= high <= 2 * @size and (low >= 1 or high == 0)
    invariant max(best, peak_of(@tree, low, high)) == peak_of(@tree, @size + from, @size + to)
    decreases high

    // A node at either end whose sibling is outside is counted now, and the rest by their parents.
    if low % 2 == 1 {
      proof splits_off_first(@tree, low, high)
      best = max(best, @tree[low])
      low += 1
    }

    if high % 2 == 1 {
      high -= 1
      best = max(best, @tree[high])
    }

    proof parents_agree(self, low / 2, high / 2)
    (low, high) = (low / 2, high / 2)
  }

  best
}

spec fn peak_of(tree: [Int], low: Int, high: Int) -> Int {
  decreases max(high - low, 0)
  claim result >= 0
  claim if 0 <= low and high <= tree.size {
    (every node in low..high { tree[node] <= result })
      and (result == 0 or any node in low..high { tree[node] == result })
  }

  if high <= low { 0 } else { max(peak_of(tree, low, high - 1), tree.get(high - 1) else 0) }
}

proof fn splits_off_first(tree: [Int], low: Int, high: Int) {
  require 0 <= low < high <= tree.size
  claim peak_of(tree, low, high) == max(tree[low], peak_of(tree, low + 1, high))
}

proof fn parents_agree(peaks: Peaks, low: Int, high: Int) {
  require 1 <= low <= high <= peaks.size
  decreases high - low
  claim peak_of(peaks.tree, low, high) == peak_of(peaks.tree, 2 * low, 2 * high)

  if low < high { parents_agree(peaks, low, high - 1) }
}
