// Proposes the boundaries for a whole stretch of the series, about as the posterior would.
//
// The guide is worked out once, from the data alone. It can be rough, since the chain corrects for
// the chance of each proposal.

import math
import ../models/model { Model, has_bad_evidence }
import ./dice { Dice }
import ./layout { Layout, are_spaced }
import ./prior { PriorWeights }
import ./sums { Sum }

pub type Guide { pub readonly size: Size, tables: List<Table> }
  claim @tables.size >= 1
  claim every table in @tables { table.rows.size == @size }

// `rows[start]` has the likely lengths of a piece that starts there, longest first.
type Table { rows: List<List<Choice>> }

// `running_total` adds up the chances of this length and the longer ones. There are dozens of these
// for each value, so they're kept small.
data Choice { length: u32, running_total: F32 }

// The part of the series that a proposal cuts anew.
pub data Stretch { start: Int, end: Int, min_length: Int, old_boundaries: Size }
  where min_length >= 1

// Lengths that are less likely than this are left out of a table.
const least_chance = 1e-4

// How often a boundary is placed without looking at the table. That lets the guide propose anything
// that the rules allow, so every move has a reverse. Each cut uses one of these. The first helps a
// chain to leave boundaries that the table lacks, but would spoil nearly every cut of thousands.
pub const blind_chances = [1e-3, 1e-9]

// The layout has to have only its required boundaries.
pub fn Guide.new<M: Model>(model: M, layout: Layout, prior: PriorWeights) -> Guide {
  claim if succeeds { result.size == layout.size }
  claim if fails reason { has_bad_evidence(model, reason) }

  // A sum asks the model about up to `width` pieces for each value, so a long series gets fewer.
  width = max(2_000_000 / layout.size, 64)
  var tables = List<Table>()
  for log_odds in likely_log_odds(model, layout, prior, width / 4) {
    tables.push(Table(model, layout, Sum { log_odds, width }))
  }

  Guide { size: layout.size, tables }
}

// A sum gives every change the same odds, but the prior may raise them with the number of changes.
// So this looks for odds that lead to as many changes as they suppose. A series can have rival
// answers, such as one noisy piece and many quiet ones, and then gets odds for each.
fn likely_log_odds<M: Model>(
  model: M,
  layout: Layout,
  prior: PriorWeights,
  width: Int,
) -> List<F64> {
  claim if succeeds { result.size >= 1 }
  claim if fails reason { has_bad_evidence(model, reason) }

  // It searches from the longest pieces, those that the chain starts with and the shortest.
  // A search that supposes too few changes never finds an answer that has many.
  lengths = [layout.size, max(layout.min_length, 8), layout.min_length]
  var found = distinct(lengths.map(length => prior.log_odds_near(F64(layout.size) / F64(length))))
  for _ in 0..4 {
    if found.size == 1 { break }
    var next = List<F64>(), have_settled = true
    for supposed in found {
      pieces = Sum { log_odds: supposed, width }.expected_pieces(model, layout)
      log_odds = prior.log_odds_near(pieces)
      if not are_close(supposed, log_odds) { have_settled = false }
      next.push(log_odds)
    }

    found = distinct(next)
    if have_settled { break }
  }

  found
}

// Replaces neighbors that are close with their mean.
fn distinct(all_log_odds: [F64]) -> List<F64> {
  claim result.is_empty() == all_log_odds.is_empty()

  var kept = List<F64>()
  for log_odds in all_log_odds {
    if edit kept.last() is some(last) and are_close(last, log_odds) {
      last = (last + log_odds) / 2.0
    } else {
      kept.push(log_odds)
    }
  }

  kept
}

fn are_close(log_odds: F64, other: F64) -> Bool { (log_odds - other).abs() < 1.0 }

fn Table.new<M: Model>(model: M, layout: Layout, sum: Sum) -> Table {
  claim if succeeds { result.rows.size == layout.size }
  claim if fails reason { has_bad_evidence(model, reason) }

  var rows = List.filled(layout.size, List<Choice>()), row = List<Choice>()
  sum.each_start(model, layout, (start, endings) => {
    var total = 0.0
    row.clear()
    for ending in endings {
      if ending.chance >= least_chance and u32.of(ending.end - start) is some(length) {
        total += ending.chance
        row.push(Choice { length, running_total: F32(total) })
      }
    }

    rows[start] = copy row
  })

  Table { rows }
}

// Returns new boundaries for the stretch, placed one after another, or none if it gives up.
pub fn Guide.cut<D: Dice>(self, stretch: Stretch, edit dice: D) -> List<Int>? {
  claim if result is some(boundaries) { stretch.fits(boundaries) }

  // Loaded dice can make it place any boundaries that fit, blindly.
  spec faces = (old dice).loaded()
  claim if stretch.is_spelled_by(faces) {
    result is some(boundaries)
      and boundaries.size == faces.size - 2
      and stretch.follows(boundaries, faces)
  }

  way = dice.roll(2 * @tables.size)
  table = @tables[way / 2]
  blind_chance = blind_chances[way % 2]
  var boundaries = List<Int>(), at = stretch.start
  loop {
    invariant at == (boundaries.last() else stretch.start) and stretch.fits(boundaries)
    invariant if stretch.is_spelled_by(faces) {
      boundaries.size <= faces.size - 2
        and stretch.follows(boundaries, faces)
        and dice.loaded() == faces[boundaries.size + 1..]
    }

    decreases stretch.end - at

    next = table.next_boundary(at, stretch, blind_chance, edit dice) else return boundaries
    boundaries.push(next)
    at = next
    count = boundaries.size
    if count > stretch.usual_count() and not dice.flip(F64(count - 1) / F64(count)) { return none }
  }
}

pub spec fn Stretch.fits(self, boundaries: [Int]) -> Bool {
  are_spaced(boundaries, @min_length)
    and every at in boundaries { @start + @min_length <= at <= @end - @min_length }
}

// Whether the faces pick the first table, then boundaries that fit, and then the stretch's end.
pub spec fn Stretch.is_spelled_by(self, faces: [Int]) -> Bool {
  faces.size >= 2
    and faces[0] == 0
    and faces[faces.size - 1] == 0
    and every i in 1..faces.size - 1 {
      faces[i] >= 1
        and @place(faces[i]) >= @min_length + if i == 1 { @start } else { @place(faces[i - 1]) }
    }
}

// Whether these are the first of the boundaries that the faces pick.
pub spec fn Stretch.follows(self, boundaries: [Int], faces: [Int]) -> Bool {
  boundaries.size < faces.size and every i, at in boundaries { at == @place(faces[i + 1]) }
}

// Where a blind roll of this face puts a boundary.
pub spec fn Stretch.place(self, face: Int) -> Int { @end - @min_length + 1 - face }

// Beyond this many boundaries, a cut's chance of being finished falls in proportion to its cost.
// Otherwise a chain with one piece could spend all its time proposing thousands.
fn Stretch.usual_count(self) -> Int { 2 * @old_boundaries + 4 }

// Returns the log of the probability that `cut` returns these boundaries.
pub fn Guide.log_chance(self, stretch: Stretch, boundaries: [Int]) -> F64 {
  logs = List.filled_by(2 * @tables.size, way => {
    table = @tables[way / 2]
    blind_chance = blind_chances[way % 2]
    var log = 0.0, at = stretch.start
    for next in boundaries {
      log += table.chance(at, next, stretch, blind_chance).ln()
      at = next
    }

    log + table.chance(at, none, stretch, blind_chance).ln()
  })

  largest = logs.max() else panic("a guide has a table")
  mean = math.sum_of(logs, log => (log - largest).exp()) / F64(logs.size)
  finishing = F64(stretch.usual_count()) / F64(max(boundaries.size, stretch.usual_count()))
  largest + (mean * finishing).ln()
}

// Returns none if the piece from `start` is the stretch's last, as it is when the chosen length
// would leave no room for another.
fn Table.next_boundary<D: Dice>(
  self,
  start: Int,
  stretch: Stretch,
  blind_chance: F64,
  edit dice: D,
) -> Int? {
  longest = stretch.end - start - stretch.min_length
  if longest < stretch.min_length { return none }
  row = @rows[start]
  length = if row.is_empty() or dice.flip(blind_chance) {
    longest + 1 - dice.roll(longest + 2 - stretch.min_length)
  } else {
    Int(choose(row, edit dice).length)
  }

  if stretch.min_length <= length <= longest { start + length } else { none }
}

// Returns the probability that `next_boundary` returns `next`.
fn Table.chance(self, start: Int, next: Int?, stretch: Stretch, blind_chance: F64) -> F64 {
  longest = stretch.end - start - stretch.min_length
  if longest < stretch.min_length { return 1.0 }
  row = @rows[start]
  blind = 1.0 / F64(longest + 2 - stretch.min_length)
  if row.is_empty() { return blind }
  share = if next is some(at) {
    index = row.partition_point(choice => choice.length > at - start)
    if row.get(index)?.length == at - start { total(row, index, index + 1) } else { 0.0 }
  } else {
    total(row, 0, row.partition_point(choice => choice.length > longest))
  }

  blind_chance * blind + (1.0 - blind_chance) * share / total(row, 0, row.size)
}

// Picks each choice in proportion to its chance, by halving the row.
fn choose<D: Dice>(row: [Choice], edit dice: D) -> Choice {
  var low = 0, high = row.size
  while high - low > 1 {
    decreases high - low

    middle = (low + high) / 2
    if dice.flip(total(row, low, middle) / total(row, low, high)) {
      high = middle
    } else {
      low = middle
    }
  }

  row[low]
}

// Adds up the chances in `row[low..high]`.
fn total(row: [Choice], low: Int, high: Int) -> F64 {
  total_before(row, high) - total_before(row, low)
}

fn total_before(row: [Choice], index: Int) -> F64 {
  if index == 0 { 0.0 } else { F64(row[index - 1].running_total) }
}
