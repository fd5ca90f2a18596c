// Sums over the ways to cut a series, by dynamic programming from its end back to its start.
//
// A full sum takes time in proportion to the square of the size, so this one tries only some ends
// for each piece: the likeliest ones from the last start that it visited, and a ladder of others
// from near to far. So no end is given up for good. One that fits badly now can be the best from an
// earlier start, where the minimum length leaves no room for a change, or a change costs too much.

import sorted
import ../models/model { Model, finite_log_evidence }
import ./layout { Layout }

// Each change has these odds, however many others there are. `width` is how many ends to keep from
// one start to the next, so the sum is exact if it's at least the size.
pub data Sum { log_odds: F64, width: Int }

// A place where the piece from some start could end.
pub type Ending {
  pub readonly end: Int,
  // The probability that a piece ends here, given that it starts there.
  pub readonly chance: F64 = 0.0,
  // The log weight of that piece together with every way to go on from it.
  log_weight: F64 = 0.0,
}

// Visits each position where a piece could start, from last to first, with its endings from
// farthest to nearest. The layout has to have only its required boundaries.
pub fn Sum.each_start<M: Model>(self, model: M, layout: Layout, visit: fn(Int, [Ending])) {
  min_length = layout.min_length
  ladder = @ladder(layout)
  for index in reverse 0..layout.piece_count() {
    (first, last) = (layout.edges[index], layout.edges[index + 1])

    // `log_rest[at - first]` sums the ways to get to `last` from a change at `at`.
    var log_rest = List.filled(last - first + 1, 0.0), kept = List<Int>()
    for start in reverse first..last - min_length + 1 {
      if first < start < first + min_length { continue }

      // Every segmentation has a piece that starts at `first`, so that one tries every length.
      longest = last - min_length - start
      var endings = if start == first {
        endings_to_try(last, [], start, every_length(min_length, longest))
      } else {
        rungs = ladder[ladder.partition_point(length => length > longest)..]
        endings_to_try(last, kept, start, rungs)
      }

      for edit ending in endings {
        ending.log_weight =
          finite_log_evidence(model, start, ending.end) + log_rest[ending.end - first]
      }

      log_rest[start - first] = @log_odds + share_out(edit endings)
      visit(start, endings)
      kept = @likeliest_ends(endings[1..])
    }
  }
}

// Returns the lengths that every start tries, longest first. The gaps between them grow in
// proportion, so a width of 64 needs only about 100 for a million values.
fn Sum.ladder(self, layout: Layout) -> List<Int> {
  var lengths = List<Int>(), extra = 0
  while extra <= layout.size - layout.min_length {
    lengths.push(layout.min_length + extra)
    extra += 1 + 8 * extra / @width
  }

  lengths.reversed()
}

fn every_length(shortest: Int, longest: Int) -> List<Int> {
  List.filled_by(max(longest - shortest + 1, 0), i => longest - i)
}

// Merges `last`, the kept ends and those at these lengths from `start`. Both lists go from farthest
// to nearest, and no kept end is nearer than the shortest length.
fn endings_to_try(last: Int, kept: [Int], start: Int, lengths: [Int]) -> List<Ending> {
  var endings = List<Ending>(), next = 0
  endings.reserve(1 + kept.size + lengths.size)
  endings.push(Ending { end: last })
  for length in lengths {
    end = start + length
    while next < kept.size and kept[next] >= end {
      if kept[next] != end { endings.push(Ending { end: kept[next] }) }
      next += 1
    }

    endings.push(Ending { end })
  }

  endings
}

// Returns the mean number of pieces.
pub fn Sum.expected_pieces<M: Model>(self, model: M, layout: Layout) -> F64 {
  var pieces_from = List.filled(layout.size + 1, 0.0)
  @each_start(model, layout, (start, endings) => {
    var pieces = 1.0
    for ending in endings { pieces += ending.chance * pieces_from[ending.end] }
    pieces_from[start] = pieces
  })

  pieces_from[0]
}

// Turns the endings' weights into chances, and returns the log of their total.
fn share_out(edit endings: [Ending]) -> F64 {
  var best = -F64.infinity(), total = 0.0
  for ending in endings { best = max(best, ending.log_weight) }
  for edit ending in endings {
    // Huge evidence can add up to an infinity, which can't be subtracted from itself.
    gap = if ending.log_weight == best { 0.0 } else { best - ending.log_weight }
    ending.chance = (-gap).exp()
    total += ending.chance
  }

  for edit ending in endings { ending.chance /= total }
  best + total.ln()
}

// Returns up to `width` ends, in the order that they were given.
fn Sum.likeliest_ends(self, endings: [Ending]) -> List<Int> {
  if endings.size <= @width { return endings.map(ending => ending.end) }
  var weights = endings.map(ending => ending.log_weight)
  sorted.select_nth(edit weights, @width, (a, b) => a > b)
  too_low = weights[@width]
  endings.filter_map(ending => if ending.log_weight > too_low { ending.end } else { none })
}
