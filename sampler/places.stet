// Lets the chain run on the observed values alone, so that a long gap costs it nothing.
//
// The chain's edge k comes after k observed values. In the caller's series, that edge can be at any
// position in a gap or just after it, and the data can't tell those apart. So the chain weighs each
// edge by how many positions it stands for, and each sample then picks one of them evenly.

import random { Rng }
import ../models/gaps { Gaps, count_observed, leave_data }
import ../models/model { Model, has_bad_evidence }
import ../problem { Problem }
import ./chain { Outcome }
import ./dice { Dice }
import ./guide { Guide }
import ./layout { Layout, are_spaced }
import ./prior { PriorWeights }
import ./proposal { next_proposal }

// The positions that an edge stands for, from `first` to `last`.
data Place { first: Int, last: Int }

pub type Places {
  pub readonly gaps: Gaps,
  // The chain's layout that has only the required boundaries.
  pub readonly fewest: Layout,
  // This is empty if nothing is missing, since each edge is then its own position.
  by_edge: List<Place>,
}
  claim @fewest.size == @gaps.observed_before(@gaps.size)
  claim if @gaps.missing.is_empty() {
    @by_edge.is_empty()
  } else {
    are_places(@by_edge, @gaps) and pins(@by_edge, @gaps, 0) and pins(@by_edge, @gaps, @gaps.size)
  }

pub fn Places.new(size: Size, missing: [Int], min_length: Int, required: [Int]) -> Places
    fails Problem {
  claim succeeds == can_be_cut(size, missing, min_length, required)
  claim if succeeds {
    result.gaps.size == size
      and result.fewest.min_length == min_length
      and result.suit(missing, required)
  }

  claim if succeeds {
    result.gaps.missing == missing and result.gaps.match_marks(missing)
  }

  // It adds no rule or boundary of its own.
  claim if succeeds { has_only(result.fewest, result.gaps, required) }

  gaps = Gaps(size, missing)
  fixed = fixed_positions(gaps, min_length, required)
  fewest = closed_up_layout(gaps, min_length, required)
  prove fixed.has(0) and fixed.has(size) and every at in required { fixed.has(at) }
  by_edge: List<Place> = if gaps.missing.is_empty() { [] } else { places_by_edge(gaps, fixed) }
  Places { gaps, fewest, by_edge }
}

// Returns the ends and the required boundaries, in order.
fn fixed_positions(gaps: Gaps, min_length: Int, required: [Int]) -> List<Int> fails Problem {
  proved require gaps.size >= 1
  claim succeeds == (min_length >= 1 and leave_observed(gaps, min_length, required))
  claim if succeeds {
    every at: Int {
      result.has(at) == (at == 0 or at == gaps.size or required.has(at))
    }
  }

  claim if succeeds { are_apart(result, gaps) }

  fixed = Layout(gaps.size, min_length, required).edges
  for i in 1..fixed.size {
    invariant every a in 0..i {
      every b in 0..a { gaps.observed_between(fixed[b], fixed[a]) >= min_length }
    }

    (start, end) = (fixed[i - 1], fixed[i])
    if gaps.observed_between(start, end) < min_length { fail :piece_too_short(start, end) }
  }

  fixed
}

fn closed_up_layout(gaps: Gaps, min_length: Int, required: [Int]) -> Layout fails Problem {
  proved require min_length >= 1 and leave_observed(gaps, min_length, required)
  claim succeeds
    and result.size == gaps.observed_before(gaps.size)
    and result.min_length == min_length
  claim succeeds and every at in required { result.required.has(gaps.observed_before(at)) }
  claim succeeds and has_only(result, gaps, required)

  Layout(gaps.observed_before(gaps.size), min_length, required.map(at => gaps.observed_before(at)))
}

fn places_by_edge(gaps: Gaps, fixed: [Int]) -> List<Place> {
  proved require are_apart(fixed, gaps)
  claim are_places(result, gaps) and every at in fixed { pins(result, gaps, at) }

  var places = List<Place>(), first = 0
  for at in 0..gaps.size {
    // The positions from `first` up to `at` are all missing, and belong to the next edge.
    invariant 0 <= first <= at
      and places.size == gaps.observed_before(first) == gaps.observed_before(at)

    if gaps.is_missing(at) { continue }
    places.push(Place { first, last: at })
    first = at + 1
  }

  places.push(Place { first, last: gaps.size })
  for at in fixed {
    places[gaps.observed_before(at)] = Place { first: at, last: at }
  }

  places
}

// Hands over the gaps without copying them, since they can be as large as the series.
pub fn Places.into_gaps(take self) -> Gaps { take @gaps }

fn Places.of(self, edge: Int) -> Place {
  if @by_edge.is_empty() { Place { first: edge, last: edge } } else { @by_edge[edge] }
}

// Returns how many missing positions could have a lone change that obeys the rules.
pub fn Places.open_missing(self) -> Size {
  if @by_edge.is_empty() { return 0 }
  (edges, min_length) = (@fewest.edges, @fewest.min_length)
  var count = 0
  for i in 1..edges.size {
    for edge in edges[i - 1] + min_length..=edges[i] - min_length {
      count += @by_edge[edge].last - @by_edge[edge].first
    }
  }

  count
}

// Returns a position for each of the layout's edges.
pub fn Places.pick<D: Dice>(self, layout: Layout, edit dice: D) -> List<Int> {
  proved require layout.size == @fewest.size
  claim @are_picks(result, layout)
  claim result.size >= 2 and result[0] == 0 and result[result.size - 1] == @gaps.size
  claim are_spaced(result, layout.min_length) and are_spaced(result, 1)

  var positions = List<Int>()
  for edge in layout.edges {
    Place { first, last } = @of(edge)
    positions.push(if first == last { first } else { first + dice.roll(last - first + 1) })
  }

  positions
}

// Returns the chain's guide. Here and in `step`, a full series is used directly, which is faster.
pub fn Places.guide<M: Model>(self, series: M, prior: PriorWeights) -> Guide fails Problem {
  claim if succeeds { result.size == @fewest.size }
  claim if fails reason { has_bad_evidence(series, reason) }

  if @by_edge.is_empty() { return Guide(series, @fewest, prior) }
  Guide(ClosedUp { series, places: self }, @fewest, prior) catch e { fail @renumber(e) }
}

// Takes one step of the chain.
pub fn Places.step<M: Model>(
  self,
  edit layout: Layout,
  series: M,
  prior: PriorWeights,
  guide: Guide,
  edit rng: Rng,
) -> Outcome fails Problem {
  claim layout.has_rules_of(old layout)
  claim (succeeds and result is :accepted(_)) or identical(layout, old layout)
  claim if succeeds {
    result.proposal() == next_proposal(old layout, guide, old rng)
  }

  claim if fails reason { has_bad_evidence(series, reason) }

  if @by_edge.is_empty() {
    return chain.step(edit layout, series, prior, guide, edit rng)
  }

  chain.step(edit layout, ClosedUp { series, places: self }, prior, guide, edit rng) catch e {
    fail @renumber(e)
  }
}

// A series with its gaps closed up, which is what the chain sees.
type ClosedUp<M: Model> { series: read M, places: read Places }

ClosedUp<M> is Model {
  fn size(self) -> Size { @places.fewest.size }

  // This includes the weight of the piece's first edge.
  fn log_evidence(self, start: Int, end: Int) -> F64 {
    Place { first, last } = @places.of(start)
    log_evidence = @series.log_evidence(last, @places.of(end).last)
    if first == last { return log_evidence }
    weighed = log_evidence + F64(last - first + 1).ln()

    // The prover can't bound a log, and `sample` claims that bad evidence is the series' own.
    if log_evidence.is_finite() and not weighed.is_finite() { panic("a log can't overflow a sum") }
    weighed
  }

  fn draw_level(self, start: Int, end: Int, edit rng: Rng) -> F64 {
    @series.draw_level(@places.of(start).last, @places.of(end).last, edit rng)
  }
}

// Puts a problem that the chain met with a `ClosedUp` in the caller's numbering.
fn Places.renumber(self, take problem: Problem) -> Problem {
  :bad_evidence(start, end) = problem else return problem
  :bad_evidence(@of(start).last, @of(end).last)
}

// Whether the required boundaries and the ends have enough observed values between any two of them.
pub spec fn can_be_cut(size: Int, missing: [Int], min_length: Int, required: [Int]) -> Bool {
  leave_data(missing, size)
    and min_length >= 1
    and (every at in required { 0 <= at <= size })
    and holds(missing, 0, size, min_length)
    and every at in required {
      (at == 0 or holds(missing, 0, at, min_length))
        and (at == size or holds(missing, at, size, min_length))
        and every other in required { other <= at or holds(missing, at, other, min_length) }
    }
}

spec fn holds(missing: [Int], start: Int, end: Int, min_length: Int) -> Bool {
  count_observed(missing, end) - count_observed(missing, start) >= min_length
}

// The same, for gaps that have been counted.
spec fn leave_observed(gaps: Gaps, min_length: Int, required: [Int]) -> Bool {
  gaps.observed_before(gaps.size) >= min_length
    and (every at in required { 0 <= at <= gaps.size })
    and every at in required {
      (at == 0 or gaps.observed_before(at) >= min_length)
        and (at == gaps.size or gaps.observed_between(at, gaps.size) >= min_length)
        and every other in required {
          other <= at or gaps.observed_between(at, other) >= min_length
        }
    }
}

spec fn has_only(layout: Layout, gaps: Gaps, required: [Int]) -> Bool {
  opaque
  (every edge in layout.edges {
    edge == 0 or edge == layout.size or layout.required.has(edge)
  })
    and every edge in layout.required {
      any at in required { gaps.observed_before(at) == edge }
    }
}

// Whether the gaps are these, and each required boundary is an edge that has only its own position.
pub spec fn Places.suit(self, missing: [Int], required: [Int]) -> Bool {
  opaque
  @gaps.match_marks(missing) and every at in required {
    0 <= at <= @gaps.size
      and @fewest.required.has(@gaps.observed_before(at))
      and (@by_edge.is_empty() or pins(@by_edge, @gaps, at))
  }
}

// Whether each of the layout's edges is at one of its positions.
pub spec fn Places.are_picks(self, positions: [Int], layout: Layout) -> Bool {
  opaque
  layout.size == @fewest.size and positions.size == layout.edges.size and every i, at in positions {
    @of(layout.edges[i]).first <= at <= @of(layout.edges[i]).last
  }
}

// Whether the positions are in the series, in order, with an observed value between any two.
spec fn are_apart(positions: [Int], gaps: Gaps) -> Bool {
  (every at in positions { 0 <= at <= gaps.size }) and every i, at in positions {
    every j in 0..i { gaps.observed_between(positions[j], at) >= 1 }
  }
}

spec fn are_places(places: [Place], gaps: Gaps) -> Bool {
  places.size == gaps.observed_before(gaps.size) + 1
    and every edge, place in places { place.is_of(edge, gaps) }
}

spec fn Place.is_of(self, edge: Int, gaps: Gaps) -> Bool {
  0 <= @first <= @last <= gaps.size
    and gaps.observed_before(@first) == edge == gaps.observed_before(@last)
}

// Whether the edge at this position has no other.
spec fn pins(places: [Place], gaps: Gaps, at: Int) -> Bool {
  0 <= at <= gaps.size
    and 0 <= gaps.observed_before(at) < places.size
    and places[gaps.observed_before(at)].first == at == places[gaps.observed_before(at)].last
}

// Picks keep the rules in the caller's numbering, just as the layout does in its own.
pub proof fn picks_obey(
  places: Places,
  layout: Layout,
  positions: [Int],
  missing: [Int],
  required: [Int],
) {
  require places.suit(missing, required), places.are_picks(positions, layout)
  require layout.has_rules_of(places.fewest)
  claim positions.size == layout.edges.size
  claim every i, at in positions { count_observed(missing, at) == layout.edges[i] }
  claim every at in required { positions.has(at) }
}
