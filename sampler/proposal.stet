// Picks a move at random, and says how unlikely that pick was.
//
// A move is picked by a few rolls of the dice, and each move has just one series of rolls. `ways`
// multiplies the sides of those dice, so a change to how a move is picked has to be made there too.

import ./dice { Dice }
import ./layout { Layout }
import ./move { Move, max_recut }

// A recut is a kind of its own for each number of boundaries that it can take away.
const kinds = 5 + max_recut

// Returns none if the dice chose a piece with no room or a boundary that's required. The chain then
// has to stay put: rolling again would make the other moves likelier than `ways` says.
pub fn propose<D: Dice>(layout: Layout, edit dice: D) -> Move? {
  claim if result is some(move) { layout.allows(move) }

  kind = dice.roll(kinds)
  match kind {
    0 => propose_add(layout, edit dice)
    1 => propose_remove(layout, edit dice)
    2 => propose_slide(layout, edit dice)
    3 => propose_add_pair(layout, edit dice)
    4 => propose_remove_pair(layout, edit dice)
    else => propose_recut(layout, kind - 4, edit dice)
  }
}

// A move has one chance in this many of being proposed, once its kind has been chosen. The kinds
// are equally likely, so they cancel out when a move is compared with its reverse.
pub fn ways(move: Move, piece_count: Int, min_length: Int) -> F64 {
  Move { start, end, change, .. } = move
  match change {
    :add(_) => F64(piece_count) * F64(room(start, end, 2, min_length))
    :remove(_) => F64(piece_count - 1)
    :slide(from, to) => {
      limit = if to < from { from - start - min_length } else { end - from - min_length }
      F64(piece_count - 1) * 2.0 * distance_ways((to - from).abs(), limit)
    }
    :add_pair(first, second) => {
      limit = room(start, end, 3, min_length)
      stretch = second - first - min_length
      F64(piece_count) * distance_ways(stretch + 1, limit) * F64(limit - stretch)
    }
    :remove_pair(_, _) => F64(piece_count - 2)
    :recut(from, to) => {
      (lowest, highest) = first_places(start, end, from[0], to.size, min_length)
      var total = F64(piece_count - from.size) * F64(max_recut) * F64(highest - lowest + 1)
      for i in 1..to.size {
        limit = gap_lengths(to[i - 1], end, to.size - i, min_length)
        total *= distance_ways(to[i] - to[i - 1] - min_length + 1, limit)
      }

      total
    }
  }
}

// Returns how many lengths one part can have when a piece is cut into this many parts. It's less
// than 1 if they don't fit.
fn room(start: Int, end: Int, parts: Int, min_length: Int) -> Int {
  end - start - parts * min_length + 1
}

fn propose_add<D: Dice>(layout: Layout, edit dice: D) -> Move? {
  index = dice.roll(layout.piece_count())
  (start, end) = (layout.edges[index], layout.edges[index + 1])
  places = room(start, end, 2, layout.min_length)
  if places < 1 { return none }
  Move { index, start, end, change: :add(start + layout.min_length + dice.roll(places)) }
}

fn propose_remove<D: Dice>(layout: Layout, edit dice: D) -> Move? {
  if layout.piece_count() < 2 { return none }
  index = dice.roll(layout.piece_count() - 1)
  at = try optional_edge(layout, index + 1)
  Move { index, start: layout.edges[index], end: layout.edges[index + 2], change: :remove(at) }
}

fn propose_slide<D: Dice>(layout: Layout, edit dice: D) -> Move? {
  if layout.piece_count() < 2 { return none }
  index = dice.roll(layout.piece_count() - 1)
  from = try optional_edge(layout, index + 1)
  (start, end) = (layout.edges[index], layout.edges[index + 2])
  is_left = dice.roll(2) == 0
  limit = if is_left { from - start - layout.min_length } else { end - from - layout.min_length }
  if limit < 1 { return none }
  distance = roll_distance(limit, edit dice)
  Move {
    index,
    start,
    end,
    change: :slide(from, if is_left { from - distance } else { from + distance }),
  }
}

fn propose_add_pair<D: Dice>(layout: Layout, edit dice: D) -> Move? {
  index = dice.roll(layout.piece_count())
  (start, end) = (layout.edges[index], layout.edges[index + 1])
  limit = room(start, end, 3, layout.min_length)
  if limit < 1 { return none }
  stretch = roll_distance(limit, edit dice) - 1  // How far the middle piece exceeds the minimum.
  first = start + layout.min_length + dice.roll(limit - stretch)
  Move { index, start, end, change: :add_pair(first, first + layout.min_length + stretch) }
}

fn propose_remove_pair<D: Dice>(layout: Layout, edit dice: D) -> Move? {
  if layout.piece_count() < 3 { return none }
  index = dice.roll(layout.piece_count() - 2)
  first = try optional_edge(layout, index + 1)
  second = try optional_edge(layout, index + 2)
  (start, end) = (layout.edges[index], layout.edges[index + 3])
  Move { index, start, end, change: :remove_pair(first, second) }
}

fn propose_recut<D: Dice>(layout: Layout, removed: Int, edit dice: D) -> Move? {
  if layout.piece_count() <= removed { return none }
  min_length = layout.min_length
  index = dice.roll(layout.piece_count() - removed)
  (start, end) = (layout.edges[index], layout.edges[index + 1 + removed])
  from = layout.edges[index + 1..index + 1 + removed]
  if from.any(at => layout.required.has(at)) { return none }
  for i in 1..removed {
    if from[i] - from[i - 1] >= 2 * min_length { return none }
  }

  added = 1 + dice.roll(max_recut)
  (lowest, highest) = first_places(start, end, from[0], added, min_length)
  if highest < lowest { return none }
  var to: List<Int> = [lowest + dice.roll(highest - lowest + 1)]
  if added >= 2 {
    to.push(roll_next_boundary(to[0], end, added - 1, min_length, edit dice))
  }

  if added >= 3 {
    to.push(roll_next_boundary(to[1], end, added - 2, min_length, edit dice))
  }

  if to == from { return none }
  Move { index, start, end, change: :recut(from, to) }
}

// Returns the lowest and the highest place for the first of `count` new boundaries. It stays within
// the minimum length of the first old one, so the reverse recut can put that back.
fn first_places(start: Int, end: Int, old_first: Int, count: Int, min_length: Int) -> (Int, Int) {
  lowest = max(old_first - min_length, start + min_length)
  highest = min(old_first + min_length, end - count * min_length)
  (lowest, highest)
}

// Places the first of `count` more boundaries. It favors a piece of just the minimum length, which
// is the best fit for a stretch of data that's shorter than that.
fn roll_next_boundary<D: Dice>(
  last: Int,
  end: Int,
  count: Int,
  min_length: Int,
  edit dice: D,
) -> Int {
  last + min_length - 1 + roll_distance(gap_lengths(last, end, count, min_length), edit dice)
}

// Returns how many lengths the piece after a new boundary can have, with `count` more to place.
fn gap_lengths(last: Int, end: Int, count: Int, min_length: Int) -> Int {
  min(room(last, end, count + 1, min_length), min_length)
}

fn optional_edge(layout: Layout, index: Int) -> Int? {
  at = layout.edges[index]
  if layout.required.has(at) { none } else { at }
}

// Returns a distance from 1 to `limit`. It picks an octave first (1, 2 to 3, 4 to 7 and so on), so
// that the chain tries fine adjustments as often as long jumps, however long the series is.
fn roll_distance<D: Dice>(limit: Int, edit dice: D) -> Int {
  require limit >= 1
  claim 1 <= result <= limit

  shortest = 1 << dice.roll(limit.bit_width())
  shortest + dice.roll(octave_size(shortest, limit))
}

fn distance_ways(distance: Int, limit: Int) -> F64 {
  shortest = 1 << (distance.bit_width() - 1)
  F64(limit.bit_width()) * F64(octave_size(shortest, limit))
}

// The last octave stops at the limit.
fn octave_size(shortest: Int, limit: Int) -> Int { min(shortest, limit - shortest + 1) }
