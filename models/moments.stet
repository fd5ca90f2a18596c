// The mean and scatter of any range of a series, in logarithmic time.
//
// Running sums of squares would be quicker, but subtracting them loses the scatter of a quiet range
// once a large value has gone by. Here a range's answer comes from its own values alone.

// The scatter is the sum of the squared distances from the mean.
pub data Moments { count: F64, mean: F64, scatter: F64 }

const no_values = Moments { count: 0.0, mean: 0.0, scatter: 0.0 }

// Chan, Golub and LeVeque's update (1979). At least one side has to have values.
fn Moments.merged(self, other: Moments) -> Moments {
  count = @count + other.count
  gap = other.mean - @mean
  shift = gap * (other.count / count)
  Moments { count, mean: @mean + shift, scatter: @scatter + other.scatter + @count * gap * shift }
}

// The second half of `nodes` has one leaf for each value, and node i merges nodes 2i and 2i + 1.
pub type MomentTree { nodes: List<Moments> }

// Each value stands for a spread of values around it, which has this variance.
pub fn MomentTree.new(values: [F64], variance: F64 = 0.0) -> MomentTree {
  claim result.size() == values.size
  claim every at, value in values { identical(result.value_at(at), value) }

  var nodes = List.filled(values.size, no_values)
  for value in values {
    nodes.push(Moments { count: 1.0, mean: value, scatter: variance })
  }

  for i in reverse 1..values.size { nodes[i] = nodes[2 * i].merged(nodes[2 * i + 1]) }
  MomentTree { nodes }
}

pub fn MomentTree.size(self) -> Size { @nodes.size / 2 }

pub spec fn MomentTree.value_at(self, at: Int) -> F64 { @nodes[@size() + at].mean }

pub fn MomentTree.between(self, start: Int, end: Int) -> Moments {
  require 0 <= start <= end <= @size()

  var total = no_values, low = start + @size(), high = end + @size()
  while low < high {
    decreases high

    if low % 2 == 1 { total = total.merged(@nodes[low]) }
    if high % 2 == 1 { total = total.merged(@nodes[high - 1]) }
    low = (low + 1) / 2
    high /= 2
  }

  total
}
