// What the caller asks of every segmentation, in their own numbering.

import ./models/gaps { Gaps }

pub type Rules {
  pub readonly gaps: Gaps,
  pub readonly min_length: Int,
  pub readonly required: List<Int>,
}
  claim @required.is_sorted()

// The required boundaries may be in any order.
pub fn Rules.new(take gaps: Gaps, min_length: Int, required: [Int]) -> Rules {
  Rules { gaps, min_length, required: required.sorted() }
}

// Whether every piece between these edges is allowed.
pub fn Rules.allow(self, edges: [Int]) -> Bool {
  for i in 1..edges.size {
    if not @allow_piece(edges[i - 1], edges[i]) { return false }
  }

  true
}

// Whether the piece has enough observed values, and no required boundary inside it.
pub fn Rules.allow_piece(self, start: Int, end: Int) -> Bool {
  @gaps.observed_between(start, end) >= @min_length and end <= @latest_end(start)
}

fn Rules.latest_end(self, start: Int) -> Int {
  @required.get(@required.partition_point(at => at <= start)) else @gaps.size
}
