// Picks a move at random, and says how unlikely that pick was.
//
// A move is picked by a few rolls of the dice, and each move has just one series of rolls. `ways`
// multiplies the sides of those dice, so a change to how a move is picked has to be made there too.

import ./dice { Dice }
import ./layout { Layout }
import ./move { Move }

// Returns none if the dice chose a piece with no room or a boundary that's required. The chain then
// has to stay put: rolling again would make the other moves likelier than `ways` says.
pub fn propose<D: Dice>(layout: Layout, edit dice: D) -> Move? {
  claim if result is some(move) { layout.allows(move) }

  match dice.roll(5) {
    0 => propose_add(layout, edit dice)
    1 => propose_remove(layout, edit dice)
    2 => propose_slide(layout, edit dice)
    3 => propose_add_pair(layout, edit dice)
    else => propose_remove_pair(layout, edit dice)
  }
}

// A move has one chance in this many of being proposed, once its kind has been chosen. The kinds
// are equally likely, so they cancel out when a move is compared with its reverse.
pub fn ways(move: Move, piece_count: Int, min_length: Int) -> F64 {
  Move { start, end, change, .. } = move
  match change {
    :add(_) => F64(piece_count) * F64(room(start, end, 2, min_length))
    :remove(_) => F64(piece_count - 1)
    :slide(from, to) => {
      limit = if to < from { from - start - min_length } else { end - from - min_length }
      F64(piece_count - 1) * 2.0 * distance_ways((to - from).abs(), limit)
    }
    :add_pair(first, second) => {
      limit = room(start, end, 3, min_length)
      stretch = second - first - min_length
      F64(piece_count) * distance_ways(stretch + 1, limit) * F64(limit - stretch)
    }
    :remove_pair(_, _) => F64(piece_count - 2)
  }
}

// Returns how many lengths one part can have when a piece is cut into this many parts. It's less
// than 1 if they don't fit.
fn room(start: Int, end: Int, parts: Int, min_length: Int) -> Int {
  end - start - parts * min_length + 1
}

fn propose_add<D: Dice>(layout: Layout, edit dice: D) -> Move? {
  index = dice.roll(layout.piece_count())
  (start, end) = (layout.edges[index], layout.edges[index + 1])
  places = room(start, end, 2, layout.min_length)
  if places < 1 { return none }
  Move { index, start, end, change: :add(start + layout.min_length + dice.roll(places)) }
}

fn propose_remove<D: Dice>(layout: Layout, edit dice: D) -> Move? {
  if layout.piece_count() < 2 { return none }
  index = dice.roll(layout.piece_count() - 1)
  at = try optional_edge(layout, index + 1)
  Move { index, start: layout.edges[index], end: layout.edges[index + 2], change: :remove(at) }
}

fn propose_slide<D: Dice>(layout: Layout, edit dice: D) -> Move? {
  if layout.piece_count() < 2 { return none }
  index = dice.roll(layout.piece_count() - 1)
  from = try optional_edge(layout, index + 1)
  (start, end) = (layout.edges[index], layout.edges[index + 2])
  is_left = dice.roll(2) == 0
  limit = if is_left { from - start - layout.min_length } else { end - from - layout.min_length }
  if limit < 1 { return none }
  distance = roll_distance(limit, edit dice)
  Move {
    index,
    start,
    end,
    change: :slide(from, if is_left { from - distance } else { from + distance }),
  }
}

fn propose_add_pair<D: Dice>(layout: Layout, edit dice: D) -> Move? {
  index = dice.roll(layout.piece_count())
  (start, end) = (layout.edges[index], layout.edges[index + 1])
  limit = room(start, end, 3, layout.min_length)
  if limit < 1 { return none }
  stretch = roll_distance(limit, edit dice) - 1  // How far the middle piece exceeds the minimum.
  first = start + layout.min_length + dice.roll(limit - stretch)
  Move { index, start, end, change: :add_pair(first, first + layout.min_length + stretch) }
}

fn propose_remove_pair<D: Dice>(layout: Layout, edit dice: D) -> Move? {
  if layout.piece_count() < 3 { return none }
  index = dice.roll(layout.piece_count() - 2)
  first = try optional_edge(layout, index + 1)
  second = try optional_edge(layout, index + 2)
  (start, end) = (layout.edges[index], layout.edges[index + 3])
  Move { index, start, end, change: :remove_pair(first, second) }
}

fn optional_edge(layout: Layout, index: Int) -> Int? {
  at = layout.edges[index]
  if layout.required.has(at) { none } else { at }
}

// Returns a distance from 1 to `limit`. It picks an octave first (1, 2 to 3, 4 to 7 and so on), so
// that the chain tries fine adjustments as often as long jumps, however long the series is.
fn roll_distance<D: Dice>(limit: Int, edit dice: D) -> Int {
  require limit >= 1
  claim 1 <= result <= limit

  shortest = 1 << dice.roll(limit.bit_width())
  shortest + dice.roll(octave_size(shortest, limit))
}

fn distance_ways(distance: Int, limit: Int) -> F64 {
  shortest = 1 << (distance.bit_width() - 1)
  F64(limit.bit_width()) * F64(octave_size(shortest, limit))
}

// The last octave stops at the limit.
fn octave_size(shortest: Int, limit: Int) -> Int { min(shortest, limit - shortest + 1) }
