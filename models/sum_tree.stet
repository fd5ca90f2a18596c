// The sum of any range of a series, in logarithmic time.
//
// Running totals would be quicker, but subtracting them loses the small values once a large one has
// gone by. Here a range's sum comes from its own values alone.

// The second half of `nodes` has one leaf for each value, and node i adds nodes 2i and 2i + 1.
pub type SumTree { nodes: List<F64> }

pub fn SumTree.new(values: [F64]) -> SumTree {
  claim result.size() == values.size
  claim every at, value in values { identical(result.value_at(at), value) }

  var nodes = List.filled(values.size, 0.0) + values
  for i in reverse 1..values.size { nodes[i] = nodes[2 * i] + nodes[2 * i + 1] }
  SumTree { nodes }
}

pub fn SumTree.size(self) -> Size { @nodes.size / 2 }

pub spec fn SumTree.value_at(self, at: Int) -> F64 { @nodes[@size() + at] }

pub fn SumTree.between(self, start: Int, end: Int) -> F64 {
  require 0 <= start <= end <= @size()

  var total = 0.0, low = start + @size(), high = end + @size()
  while low < high {
    decreases high

    // Node 0 holds 0. Adding that in place of an even one's node is faster than a branch.
    total += @nodes[low * (low & 1)] + @nodes[(high - 1) * (high & 1)]
    low = (low + 1) >> 1
    high >>= 1
  }

  total
}
