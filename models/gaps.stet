// Which positions of a series are missing. The others are observed.

import ../problem { Problem }

// `totals[at]` is how many positions before `at` are observed. It's empty if they all are, so that
// a full series pays nothing for it.
pub type Gaps { pub readonly size: Size, pub readonly missing: List<Int>, totals: List<Int> }
  claim @totals.is_empty() or @totals.size == @size + 1

// The missing positions may be in any order, and may repeat.
pub fn Gaps.new(size: Size, missing: [Int]) -> Gaps fails Problem {
  claim succeeds == leave_data(missing, size)
  claim if fails reason { reason is :no_data | :missing_outside_data(_) }
  claim if succeeds {
    result.size == size
      and result.missing == missing
      and every at in 0..=size { result.observed_before(at) == count_observed(missing, at) }
  }

  if size == 0 { fail :no_data }
  if missing.is_empty() { return Gaps { size, missing, totals: [] } }
  if missing.first_where(at => not 0 <= at < size) is some(at) { fail :missing_outside_data(at) }

  var is_observed = List.filled(size, true), totals: List<Int> = [0]
  for at in missing { is_observed[at] = false }
  for at in 0..size { totals.push(totals[at] + Int(is_observed[at])) }
  if totals[size] == 0 { fail :no_data }
  Gaps { size, missing, totals }
}

pub fn Gaps.observed_before(self, at: Int) -> Int {
  if @totals.is_empty() { at } else { @totals[at] }
}

pub fn Gaps.observed_between(self, start: Int, end: Int) -> Int {
  @observed_before(end) - @observed_before(start)
}

pub fn Gaps.is_missing(self, at: Int) -> Bool { @observed_between(at, at + 1) == 0 }

// Returns the values with the missing ones taken out.
pub fn Gaps.take_out(self, values: [F64]) -> List<F64> {
  var observed = List<F64>()
  for at, value in values {
    if not @is_missing(at) { observed.push(value) }
  }

  observed
}

// Whether the missing positions are all in the series, and leave something observed.
pub spec fn leave_data(missing: [Int], size: Int) -> Bool {
  (every at in missing { 0 <= at < size }) and count_observed(missing, size) >= 1
}

// How many of the positions before `end` aren't missing.
pub spec fn count_observed(missing: [Int], end: Int) -> Int {
  claim 0 <= result <= max(end, 0)

  if end <= 0 {
    0
  } else {
    count_observed(missing, end - 1) + Int(not missing.has(end - 1))
  }
}
