// The state of the chain: where the series is cut, and the rules that the cuts have to obey.
//
// An edge is a position between values. Edge 0 comes before the first value and edge `size` after
// the last, and the edges in between are the boundaries. A piece runs from one edge to the next.

import ./move { Move }
import ../problem { Problem }

pub type Layout {
  pub readonly size: Size,
  pub readonly min_length: Size,
  pub readonly required: Set<Int>,
  pub readonly edges: List<Int>,
}
  claim @min_length >= 1
  claim @edges.size >= 2 and @edges[0] == 0 and @edges[@edges.size - 1] == @size
  claim are_spaced(@edges, @min_length)
  claim every at in @required { @edges.has(at) }

pub spec fn are_spaced(edges: [Int], min_length: Int) -> Bool {
  every i in 0..edges.size {
    every j in 0..i { edges[i] - edges[j] >= min_length }
  }
}

// Returns the layout that has only the required boundaries, which may be in any order.
pub fn Layout.new(size: Size, min_length: Int, required: [Int]) -> Layout fails Problem {
  claim if succeeds { result.size == size and result.min_length == min_length }
  claim if succeeds {
    every at in required { result.required.has(at) }
  }

  // It adds no rule or boundary of its own.
  claim if succeeds {
    (every at in result.required { required.has(at) })
      and every at in result.edges { at == 0 or at == size or required.has(at) }
  }

  // It refuses only rules that no segmentation could obey.
  claim fails == (size == 0 or min_length < 1 or not leave_room(required, size, min_length))

  if size == 0 { fail :no_data }
  if min_length < 1 { fail :bad_min_length(min_length) }
  if required.first_where(at => not 0 <= at <= size) is some(at) { fail :required_outside_data(at) }

  var edges: List<Int> = [0, size]
  for at in required { edges.push(at) }
  edges.sort()
  edges.dedup()
  prove every at in required { edges.has(at) }
  prove edges.has(0) and edges.has(size)
  prove every at in edges { at == 0 or at == size or required.has(at) }
  prove edges[0] == 0 and edges[edges.size - 1] == size
  for i in 1..edges.size {
    if edges[i] - edges[i - 1] < min_length { fail :piece_too_short(edges[i - 1], edges[i]) }
  }

  prove are_spaced(edges, min_length)

  Layout { size, min_length, required: Set.of(required), edges }
}

// Whether the required boundaries are in the data, and far enough from its ends and each other.
pub spec fn leave_room(required: [Int], size: Int, min_length: Int) -> Bool {
  size >= min_length and every at in required {
    (at == 0 or at == size or min_length <= at <= size - min_length)
      and every other in required { other <= at or other - at >= min_length }
  }
}

pub fn Layout.piece_count(self) -> Int { @edges.size - 1 }

// Whether every layout with these rules has an edge here.
pub fn Layout.is_fixed(self, at: Int) -> Bool { at == 0 or at == @size or @required.has(at) }

pub fn Layout.apply(edit self, move: Move) {
  proved require @allows(move)

  claim @has_rules_of(old self)
  claim @edges.size == old @edges.size + move.pieces_gained()
  claim @allows(move.reverse())

  inner = move.index + 1
  match move.change {
    :add(at) => @edges.insert(inner, at)
    :remove(_) => @edges.remove(inner)
    :slide(_, to) => @edges[inner] = to
    :add_pair(first, second) => {
      @edges.insert(inner, second)
      @edges.insert(inner, first)
    }
    :remove_pair(_, _) => @edges.remove_range(inner, inner + 2)
    :recut(from, to) => @edges.replace_range(inner, inner + from.size, to)
  }
}

// Adds boundaries this far apart, or the minimum length apart if that's more, wherever they fit.
pub fn Layout.cut_every(edit self, length: Size) {
  claim @has_rules_of(old self)

  // No piece is left with room for another.
  claim every i in 0..@piece_count() { @edges[i + 1] - @edges[i] < 2 * max(length, @min_length) }

  spacing = max(length, @min_length)
  var index = 0
  while index < @piece_count() {
    invariant every i in 0..index { @edges[i + 1] - @edges[i] < 2 * spacing }
    decreases @size - @edges[index]

    (start, end) = (@edges[index], @edges[index + 1])
    if end - start >= 2 * spacing {
      @apply(Move { index, start, end, change: :add(start + spacing) })
    }

    index += 1
  }
}

// Whether the move starts from this layout's edges, takes away no required boundary and leaves no
// piece too short.
pub spec fn Layout.allows(self, move: Move) -> Bool {
  Move { index, start, end, change } = move
  @has_edge(index, start) and match change {
    :add(at) => @has_edge(index + 1, end) and @fits(start, at) and @fits(at, end)
    :remove(at) => @has_optional_edge(index + 1, at) and @has_edge(index + 2, end)
    :slide(from, to) => @has_optional_edge(index + 1, from)
      and @has_edge(index + 2, end)
      and to != from
      and @fits(start, to)
      and @fits(to, end)
    :add_pair(first, second) => @has_edge(index + 1, end)
      and @fits(start, first)
      and @fits(first, second)
      and @fits(second, end)
    :remove_pair(first, second) => @has_optional_edge(index + 1, first)
      and @has_optional_edge(index + 2, second)
      and @has_edge(index + 3, end)
    :recut(from, to) => (every i, at in from { @has_optional_edge(index + 1 + i, at) })
      and @has_edge(index + 1 + from.size, end)
      and to != from
      and are_spaced(to, @min_length)
      and every at in to { @fits(start, at) and @fits(at, end) }
  }
}

pub spec fn Layout.has_edge(self, index: Int, at: Int) -> Bool {
  0 <= index < @edges.size and @edges[index] == at
}

pub spec fn Layout.has_optional_edge(self, index: Int, at: Int) -> Bool {
  @has_edge(index, at) and not @required.has(@edges[index])
}

// Whether there are edges at these indexes, with no required one in between.
pub spec fn Layout.is_free_between(self, first: Int, last: Int) -> Bool {
  0 <= first and last < @edges.size and every i in first + 1..last { not @required.has(@edges[i]) }
}

pub spec fn Layout.fits(self, start: Int, end: Int) -> Bool { end - start >= @min_length }

pub spec fn Layout.has_rules_of(self, other: Layout) -> Bool {
  @size == other.size and @min_length == other.min_length and identical(@required, other.required)
}
