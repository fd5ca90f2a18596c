// What the caller asks of every segmentation, in their own numbering.

import ./models/gaps { Gaps }
import ./sampler/layout { are_spaced }

pub type Rules {
  pub readonly gaps: Gaps,
  pub readonly min_length: Int,
  pub readonly required: List<Int>,
}
  claim @min_length >= 1 and @gaps.match_marks(@gaps.missing)
  claim @required.is_sorted() and every at in @required { 0 <= at <= @gaps.size }

// The required boundaries may be in any order.
pub fn Rules.new(take gaps: Gaps, min_length: Int, required: [Int]) -> Rules {
  proved require min_length >= 1 and gaps.match_marks(gaps.missing)
  proved require every at in required { 0 <= at <= gaps.size }
  claim identical(result.gaps, gaps) and result.min_length == min_length
  claim every at: Int { result.required.has(at) == required.has(at) }

  Rules { gaps, min_length, required: required.sorted() }
}

// Whether every piece between these edges is allowed.
pub fn Rules.allow(self, edges: [Int]) -> Bool {
  proved require every at in edges { 0 <= at <= @gaps.size }
  claim result == @admit_all(edges)

  for i in 1..edges.size {
    if not @allow_piece(edges[i - 1], edges[i]) { return false }
  }

  true
}

// Whether the piece has enough observed values, and no required boundary inside it.
pub fn Rules.allow_piece(self, start: Int, end: Int) -> Bool {
  proved require 0 <= start <= @gaps.size and 0 <= end <= @gaps.size
  claim result == @admit(start, end)

  @gaps.observed_between(start, end) >= @min_length and end <= @latest_end(start)
}

fn Rules.latest_end(self, start: Int) -> Int {
  claim result == @gaps.size or (result > start and @required.has(result))
  claim every at in @required { at <= start or result <= at }

  @required.get(@required.partition_point(at => at <= start)) else @gaps.size
}

pub spec fn Rules.admit(self, start: Int, end: Int) -> Bool {
  0 <= start < end <= @gaps.size
    and @gaps.observed_before(end) - @gaps.observed_before(start) >= @min_length
    and every at in @required { not start < at < end }
}

pub spec fn Rules.admit_all(self, edges: [Int]) -> Bool {
  every i in 1..edges.size { @admit(edges[i - 1], edges[i]) }
}

// Pieces that are allowed one by one keep the rules as a whole.
pub proof fn allowed_edges_obey(rules: Rules, edges: [Int]) {
  require edges.size >= 1 and edges[0] == 0 and rules.admit_all(edges)
  claim are_spaced(edges, rules.min_length) and are_spaced(edges, 1)
  claim every at in rules.required { at > edges[edges.size - 1] or edges.has(at) }

  if edges.size > 1 { allowed_edges_obey(rules, edges[..edges.size - 1]) }
}
