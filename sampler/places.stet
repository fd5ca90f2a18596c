// Lets the chain run on the observed values alone, so that a long gap costs it nothing.
//
// The chain's edge k comes after k observed values. In the caller's series, that edge can be at any
// position in a gap or just after it, and the data can't tell those apart. So the chain weighs each
// edge by how many positions it stands for, and each sample then picks one of them evenly.

import random { Rng }
import ../models/gaps { Gaps, count_observed, leave_data }
import ../models/model { Model }
import ../problem { Problem }
import ./dice { Dice }
import ./layout { Layout, are_spaced }

// The positions that an edge stands for, from `first` to `last`.
data Place { first: Int, last: Int }

pub type Places {
  // How many positions there are, missing or not.
  pub readonly size: Size,
  // The chain's layout that has only the required boundaries.
  pub readonly fewest: Layout,
  // This is empty if nothing is missing, since each edge is then its own position.
  by_edge: List<Place>,
}

pub fn Places.new(size: Size, missing: [Int], min_length: Int, required: [Int]) -> Places
    fails Problem {
  claim succeeds == can_be_cut(size, missing, min_length, required)
  claim if succeeds {
    result.size == size
      and result.fewest.min_length == min_length
      and result.suit(missing, required)
  }

  gaps = Gaps(size, missing)
  fixed = Layout(size, min_length, required).edges
  for i in 1..fixed.size {
    (start, end) = (fixed[i - 1], fixed[i])
    if gaps.observed_between(start, end) < min_length { fail :piece_too_short(start, end) }
  }

  required_edges = required.map(at => gaps.observed_before(at))
  fewest = Layout(gaps.observed_before(size), min_length, required_edges)
  Places {
    size,
    fewest,
    by_edge: if missing.is_empty() { [] } else { places_by_edge(gaps, fixed) },
  }
}

fn places_by_edge(gaps: Gaps, fixed: [Int]) -> List<Place> {
  var places = List<Place>(), first = 0
  for at in 0..=gaps.size {
    if at == gaps.size or not gaps.is_missing(at) {
      places.push(Place { first, last: at })
      first = at + 1
    }
  }

  for at in fixed {
    places[gaps.observed_before(at)] = Place { first: at, last: at }
  }

  places
}

fn Places.of(self, edge: Int) -> Place {
  if @by_edge.is_empty() { Place { first: edge, last: edge } } else { @by_edge[edge] }
}

// Returns how many missing positions could have a lone change that obeys the rules.
pub fn Places.open_missing(self) -> Int {
  if @by_edge.is_empty() { return 0 }
  (edges, min_length) = (@fewest.edges, @fewest.min_length)
  var count = 0
  for i in 1..edges.size {
    for edge in edges[i - 1] + min_length..=edges[i] - min_length {
      count += @by_edge[edge].last - @by_edge[edge].first
    }
  }

  count
}

// Returns a position for each of the layout's edges.
pub fn Places.pick<D: Dice>(self, layout: Layout, edit dice: D) -> List<Int> {
  var positions = List<Int>()
  for edge in layout.edges {
    Place { first, last } = @of(edge)
    positions.push(if first == last { first } else { first + dice.roll(last - first + 1) })
  }

  positions
}

// A series with its gaps closed up, which is what the chain sees.
pub type ClosedUp<M: Model> { series: read M, places: read Places }

pub fn ClosedUp.new(series: M, places: Places) -> ClosedUp<M> { ClosedUp { series, places } }

pub ClosedUp<M> is Model {
  fn size(self) -> Size { @places.fewest.size }

  // This includes the weight of the piece's first edge.
  fn log_evidence(self, start: Int, end: Int) -> F64 {
    Place { first, last } = @places.of(start)
    log_evidence = @series.log_evidence(last, @places.of(end).last)
    if first < last { log_evidence + F64(last - first + 1).ln() } else { log_evidence }
  }

  fn draw_level(self, start: Int, end: Int, edit rng: Rng) -> F64 {
    @series.draw_level(@places.of(start).last, @places.of(end).last, edit rng)
  }
}

// Puts a problem that the chain met with a `ClosedUp` in the caller's numbering.
pub fn Places.renumber(self, take problem: Problem) -> Problem {
  :bad_evidence(start, end) = problem else return problem
  :bad_evidence(@of(start).last, @of(end).last)
}

// Whether the required boundaries and the ends have enough observed values between any two of them.
pub spec fn can_be_cut(size: Int, missing: [Int], min_length: Int, required: [Int]) -> Bool {
  leave_data(missing, size)
    and min_length >= 1
    and (every at in required { 0 <= at <= size })
    and every start in [0, size] + required {
      every end in [0, size] + required {
        end <= start or count_observed(missing, end) - count_observed(missing, start) >= min_length
      }
    }
}

// Whether each edge's positions come after that many observed values, and a fixed edge has only its
// own position.
pub spec fn Places.suit(self, missing: [Int], required: [Int]) -> Bool {
  (@by_edge.is_empty() or @by_edge.size == @fewest.size + 1)
    and (every edge in 0..=@fewest.size {
      @of(edge).first <= @of(edge).last and every at in @of(edge).first..=@of(edge).last {
        0 <= at <= @size and count_observed(missing, at) == edge
      }
    })
    and @pins(0, 0)
    and @pins(@fewest.size, @size)
    and every at in required {
      @fewest.required.has(count_observed(missing, at)) and @pins(count_observed(missing, at), at)
    }
}

spec fn Places.pins(self, edge: Int, at: Int) -> Bool {
  0 <= edge <= @fewest.size and @of(edge).first == at and @of(edge).last == at
}
