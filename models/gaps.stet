// Which positions of a series are missing. The others are observed.

import ../problem { Problem }

// `totals[at]` is how many positions before `at` are observed. It's empty if they all are, so that
// a full series pays nothing for it.
pub type Gaps { pub readonly size: Size, pub readonly missing: List<Int>, totals: List<Int> }
  claim @totals.size == if @missing.is_empty() { 0 } else { @size + 1 }
  claim @totals.is_empty() or @totals[0] == 0
  claim every i in 0..@totals.size {
    every j in 0..i { 0 <= @totals[i] - @totals[j] <= i - j }
  }

// The missing positions may be in any order, and may repeat.
pub fn Gaps.new(size: Size, missing: [Int]) -> Gaps fails Problem {
  claim succeeds == leave_data(missing, size)
  claim if fails reason { reason is :no_data | :missing_outside_data(_) }
  claim if succeeds {
    result.size == size and result.missing == missing and result.match_marks(missing)
  }

  claim if succeeds {
    every at in 0..size { result.is_missing(at) == missing.has(at) }
  }

  if size == 0 { fail :no_data }
  if missing.is_empty() { return Gaps { size, missing, totals: [] } }
  if missing.first_where(at => not 0 <= at < size) is some(at) { fail :missing_outside_data(at) }

  var is_observed = List.filled(size, true), totals: List<Int> = [0]
  for i, at in missing {
    invariant is_observed.size == size
    invariant every other in 0..size { is_observed[other] == not missing[..i].has(other) }

    is_observed[at] = false
  }

  prove every at in 0..size { is_observed[at] == not missing.has(at) }
  for at in 0..size {
    invariant totals.size == at + 1
    invariant every i in 0..=at { totals[i] == count_observed(missing, i) }
    invariant every i in 0..at { totals[i + 1] - totals[i] == Int(is_observed[i]) }

    totals.push(totals[at] + Int(is_observed[at]))
  }

  if totals[size] == 0 { fail :no_data }
  Gaps { size, missing, totals }
}

pub fn Gaps.observed_before(self, at: Int) -> Int {
  if @totals.is_empty() { at } else { @totals[at] }
}

pub fn Gaps.observed_between(self, start: Int, end: Int) -> Int {
  @observed_before(end) - @observed_before(start)
}

pub fn Gaps.is_missing(self, at: Int) -> Bool { @observed_between(at, at + 1) == 0 }

// Returns the values with `blank` in place of each missing one.
pub fn Gaps.blank_out<T: Copy + Owned>(self, values: [T], blank: T) -> List<T> {
  List.filled_by(@size, at => if @is_missing(at) { blank } else { values[at] })
}

// Returns the values with the missing ones taken out.
pub fn Gaps.take_out(self, values: [F64]) -> List<F64> {
  proved require values.size == @size
  claim result.size == @observed_before(@size)
  claim every at, value in values {
    @is_missing(at)
      or (0 <= @observed_before(at) < result.size
        and identical(result[@observed_before(at)], value))
  }

  claim if (every at, value in values { @is_missing(at) or value.is_finite() }) {
    every value in result { value.is_finite() }
  }

  var observed = List<F64>()
  for at, value in values {
    invariant observed.size == @observed_before(at)

    if not @is_missing(at) { observed.push(value) }
  }

  observed
}

pub spec fn Gaps.match_marks(self, missing: [Int]) -> Bool {
  every at in 0..=@size { @observed_before(at) == count_observed(missing, at) }
}

// Whether the missing positions are all in the series, and leave something observed.
pub spec fn leave_data(missing: [Int], size: Int) -> Bool {
  (every at in missing { 0 <= at < size }) and count_observed(missing, size) >= 1
}

// How many of the positions before `end` aren't missing.
pub spec fn count_observed(missing: [Int], end: Int) -> Int {
  claim 0 <= result <= max(end, 0)
  claim if missing.is_empty() { result == max(end, 0) }
  claim (result == 0) == every at in 0..end { missing.has(at) }

  if end <= 0 {
    0
  } else {
    count_observed(missing, end - 1) + Int(not missing.has(end - 1))
  }
}
