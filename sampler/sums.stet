// Sums over the ways to cut a series, by dynamic programming from its end back to its start.
//
// A full sum takes time in proportion to the square of the size, so this one keeps only the
// likeliest ends for each piece. That's enough, since it only decides what the chain proposes.

import ../models/model { Model, finite_log_evidence }
import ./layout { Layout }

// Each change has these odds, however many others there are. `width` is how many ends to keep.
pub data Sum { log_odds: F64, width: Int }

// A place where the piece from some start could end.
pub type Ending {
  pub readonly end: Int,
  // The probability that a piece ends here, given that it starts there.
  pub readonly chance: F64 = 0.0,
  // The log weight of that piece together with every way to go on from it.
  log_weight: F64 = 0.0,
  // The last start for which it was plausible.
  plausible_from: Int,
}

// An ending is plausible if its log weight is within this of the best. That's well over the usual
// cost of a change, which is all that a longer piece can win back.
const plausible_gap = 100.0

// Visits each position where a piece could start, from last to first, with its endings from
// farthest to nearest. The layout has to have only its required boundaries.
pub fn Sum.each_start<M: Model>(self, model: M, layout: Layout, visit: fn(Int, [Ending])) {
  min_length = layout.min_length
  for index in reverse 0..layout.piece_count() {
    (first, last) = (layout.edges[index], layout.edges[index + 1])

    // `log_rest[at - first]` sums the ways to get to `last` from a change at `at`.
    var log_rest = List.filled(last - first + 1, 0.0), endings = List<Ending>()
    for start in reverse first..last - min_length + 1 {
      nearest = start + min_length
      if nearest == last or nearest <= last - min_length {
        endings.push(Ending { end: nearest, plausible_from: start })
      }

      if first < start < first + min_length { continue }
      for edit ending in endings {
        ending.log_weight =
          finite_log_evidence(model, start, ending.end) + log_rest[ending.end - first]
      }

      log_rest[start - first] = @log_odds + share_out(edit endings, start)
      visit(start, endings)
      @prune(edit endings, start, min_length)
    }
  }
}

// Returns the mean number of pieces.
pub fn Sum.expected_pieces<M: Model>(self, model: M, layout: Layout) -> F64 {
  var pieces_from = List.filled(layout.size + 1, 0.0)
  @each_start(model, layout, (start, endings) => {
    var pieces = 1.0
    for ending in endings { pieces += ending.chance * pieces_from[ending.end] }
    pieces_from[start] = pieces
  })

  pieces_from[0]
}

// Turns the endings' weights into chances, and returns the log of their total.
fn share_out(edit endings: [Ending], start: Int) -> F64 {
  var best = -F64.infinity(), total = 0.0
  for ending in endings { best = max(best, ending.log_weight) }
  for edit ending in endings {
    // Huge evidence can add up to an infinity, which can't be subtracted from itself.
    gap = if ending.log_weight == best { 0.0 } else { best - ending.log_weight }
    if gap <= plausible_gap { ending.plausible_from = start }
    ending.chance = (-gap).exp()
    total += ending.chance
  }

  for edit ending in endings { ending.chance /= total }
  best + total.ln()
}

// Once an ending is implausible from some start, an earlier piece does better to end at that start.
// But it only has room to from a minimum length before, so the ending stays until then.
fn Sum.prune(self, edit endings: List<Ending>, start: Int, min_length: Int) {
  endings.retain(ending => ending.plausible_from - start < min_length)
  if endings.size > @width and endings.find_min_by(ending => ending.log_weight) is some(worst) {
    endings.remove(worst)
  }
}
