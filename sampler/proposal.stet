// Picks a move at random, and says how unlikely that pick was.
//
// A move is picked by a few rolls of the dice, and `log_ways` multiplies the sides of those dice.
// So a change to how a move is picked has to be made there too.

import ./dice { Dice }
import ./guide { Guide, Stretch }
import ./layout { Layout }
import ./move { Move }

const kinds = 6

// Returns none if the dice chose a piece with no room or a boundary that's required. The chain then
// has to stay put: rolling again would make the other moves likelier than `log_ways` says.
pub fn propose<D: Dice>(layout: Layout, guide: Guide, edit dice: D) -> Move? {
  claim if result is some(move) { layout.allows(move) }

  match dice.roll(kinds) {
    0 => propose_add(layout, edit dice)
    1 => propose_remove(layout, edit dice)
    2 => propose_slide(layout, edit dice)
    3 => propose_add_pair(layout, edit dice)
    4 => propose_remove_pair(layout, edit dice)
    else => propose_recut(layout, guide, edit dice)
  }
}

// Returns what these dice would propose next. Claims can't call `propose`, since it edits.
pub fn next_proposal<D: Dice + Copy>(layout: Layout, guide: Guide, dice: D) -> Move? {
  var spare = copy dice
  propose(layout, guide, edit spare)
}

// Once its kind has been chosen, a move has one chance in so many of being proposed, and this is
// the log of that number. The kinds are equally likely, so they cancel out when a move is compared
// with its reverse. The layout only gives the rules, so it needn't be the one that the move starts
// from.
pub fn log_ways(move: Move, piece_count: Int, layout: Layout, guide: Guide) -> F64 {
  Move { start, end, change, .. } = move
  min_length = layout.min_length
  ways = match change {
    :add(_) => F64(piece_count) * F64(room(start, end, 2, min_length))
    :remove(_) => F64(piece_count - 1)
    :slide(from, to) => {
      limit = if to < from { from - start - min_length } else { end - from - min_length }
      F64(piece_count - 1) * 2.0 * distance_ways((to - from).abs(), limit)
    }
    :add_pair(first, second) => {
      limit = room(start, end, 3, min_length)
      stretch = second - first - min_length
      F64(piece_count) * distance_ways(stretch + 1, limit) * F64(limit - stretch)
    }
    :remove_pair(_, _) => F64(piece_count - 2)
    :recut(from, to) => {
      stretch = Stretch { start, end, min_length, old_boundaries: from.size }
      fixed_ends = Int(layout.is_fixed(start)) + Int(layout.is_fixed(end))
      return -stretch_chance(from.size + 1, piece_count, fixed_ends).ln()
        - guide.log_chance(stretch, to)
    }
  }

  ways.ln()
}

// Returns how many lengths one part can have when a piece is cut into this many parts. It's less
// than 1 if they don't fit.
fn room(start: Int, end: Int, parts: Int, min_length: Int) -> Int {
  end - start - parts * min_length + 1
}

fn propose_add<D: Dice>(layout: Layout, edit dice: D) -> Move? {
  index = dice.roll(layout.piece_count())
  (start, end) = (layout.edges[index], layout.edges[index + 1])
  places = room(start, end, 2, layout.min_length)
  if places < 1 { return none }
  Move { index, start, end, change: :add(start + layout.min_length + dice.roll(places)) }
}

fn propose_remove<D: Dice>(layout: Layout, edit dice: D) -> Move? {
  if layout.piece_count() < 2 { return none }
  index = dice.roll(layout.piece_count() - 1)
  at = try optional_edge(layout, index + 1)
  Move { index, start: layout.edges[index], end: layout.edges[index + 2], change: :remove(at) }
}

fn propose_slide<D: Dice>(layout: Layout, edit dice: D) -> Move? {
  if layout.piece_count() < 2 { return none }
  index = dice.roll(layout.piece_count() - 1)
  from = try optional_edge(layout, index + 1)
  (start, end) = (layout.edges[index], layout.edges[index + 2])
  is_left = dice.roll(2) == 0
  limit = if is_left { from - start - layout.min_length } else { end - from - layout.min_length }
  if limit < 1 { return none }
  distance = roll_distance(limit, edit dice)
  Move {
    index,
    start,
    end,
    change: :slide(from, if is_left { from - distance } else { from + distance }),
  }
}

fn propose_add_pair<D: Dice>(layout: Layout, edit dice: D) -> Move? {
  index = dice.roll(layout.piece_count())
  (start, end) = (layout.edges[index], layout.edges[index + 1])
  limit = room(start, end, 3, layout.min_length)
  if limit < 1 { return none }
  stretch = roll_distance(limit, edit dice) - 1  // How far the middle piece exceeds the minimum.
  first = start + layout.min_length + dice.roll(limit - stretch)
  Move { index, start, end, change: :add_pair(first, first + layout.min_length + stretch) }
}

fn propose_remove_pair<D: Dice>(layout: Layout, edit dice: D) -> Move? {
  if layout.piece_count() < 3 { return none }
  index = dice.roll(layout.piece_count() - 2)
  first = try optional_edge(layout, index + 1)
  second = try optional_edge(layout, index + 2)
  (start, end) = (layout.edges[index], layout.edges[index + 3])
  Move { index, start, end, change: :remove_pair(first, second) }
}

fn propose_recut<D: Dice>(layout: Layout, guide: Guide, edit dice: D) -> Move? {
  (index, last) = try roll_stretch(layout, edit dice)
  (start, end) = (layout.edges[index], layout.edges[last])
  from = layout.edges[index + 1..last]
  stretch = Stretch { start, end, min_length: layout.min_length, old_boundaries: from.size }
  to = try guide.cut(stretch, edit dice)
  if to == from { return none }
  Move { index, start, end, change: :recut(from, to) }
}

// Returns the indexes of the edges around some pieces in a row, with no required one in between.
fn roll_stretch<D: Dice>(layout: Layout, edit dice: D) -> (Int, Int)? {
  reach = roll_distance(reach_limit(layout.piece_count()), edit dice)
  if dice.roll(rarity(reach)) != 0 { return none }
  piece = dice.roll(layout.piece_count())
  grow_stretch(layout, piece, reach, prefers_right: dice.roll(2) == 0)
}

// A reach is how many pieces a recut sets out to replace. It may be more than there are, so that
// the whole series gets a fair share of tries.
fn reach_limit(piece_count: Int) -> Int { 2 * piece_count }

// Only one in this many recuts with this reach goes ahead, so each octave costs about the same.
fn rarity(reach: Int) -> Int { (1 << (reach.bit_width() - 1)).ceil_div(10) }

// A stretch grows one way from `piece`, and the other way once it meets a fixed edge. So the pieces
// beside a fixed edge are recut as often as the others.
fn grow_stretch(layout: Layout, piece: Int, reach: Int, prefers_right: Bool) -> (Int, Int) {
  proved require 0 <= piece < layout.piece_count()
  claim 0 <= result.0 < result.1 <= layout.piece_count()
    and layout.is_free_between(result.0, result.1)

  spec has_room = prefers_right and reach >= 1 and layout.is_free_between(piece, piece + reach)
  claim if has_room { result == (piece, piece + reach) }

  var first = piece, last = piece + 1
  while last - first < reach {
    decreases reach - (last - first)

    has_left = not layout.is_fixed(layout.edges[first])
    has_right = not layout.is_fixed(layout.edges[last])
    if not (has_left or has_right) { break }
    if has_right and (prefers_right or not has_left) { last += 1 } else { first -= 1 }
  }

  (first, last)
}

// Returns the chance that a recut goes ahead on a given `span` pieces in a row.
fn stretch_chance(span: Int, piece_count: Int, fixed_ends: Int) -> F64 {
  // Between two fixed edges, any longer reach gives the same stretch.
  limit = reach_limit(piece_count)
  longest = if fixed_ends == 2 { limit } else { span }
  var of_reach = 0.0, reach = span
  while reach <= longest {
    decreases longest - reach

    next_octave = min(1 << reach.bit_width(), longest + 1)
    of_reach += F64(next_octave - reach) / (distance_ways(reach, limit) * F64(rarity(reach)))
    reach = next_octave
  }

  // It can grow toward a fixed end from any of its pieces, but toward a free one only from the
  // farthest.
  origins = fixed_ends * span + 2 - fixed_ends
  of_reach * F64(origins) / (2.0 * F64(piece_count))
}

fn optional_edge(layout: Layout, index: Int) -> Int? {
  at = layout.edges[index]
  if layout.required.has(at) { none } else { at }
}

// Returns a distance from 1 to `limit`. It picks an octave first (1, 2 to 3, 4 to 7 and so on), so
// that the chain tries fine adjustments as often as long jumps, however long the series is.
fn roll_distance<D: Dice>(limit: Int, edit dice: D) -> Int {
  require limit >= 1
  claim 1 <= result <= limit

  shortest = 1 << dice.roll(limit.bit_width())
  shortest + dice.roll(octave_size(shortest, limit))
}

fn distance_ways(distance: Int, limit: Int) -> F64 {
  shortest = 1 << (distance.bit_width() - 1)
  F64(limit.bit_width()) * F64(octave_size(shortest, limit))
}

// The last octave stops at the limit.
fn octave_size(shortest: Int, limit: Int) -> Int { min(shortest, limit - shortest + 1) }
