// The changes that the chain can make to a layout.

// A move changes the boundaries between two edges, `start` and `end`, which stay where they are.
// `index` is where `start` is in the layout's list of edges.
pub data Move { index: Int, start: Int, end: Int, change: Change }

// The pair moves let a short blip appear or vanish in one step. Either of a blip's boundaries
// explains almost nothing without the other, so a chain of single moves would rarely find it.
//
// A recut adds, removes and slides any number of boundaries in a row, all at once. Where the data
// shifts faster than pieces may, the good segmentations differ in many boundaries, and changing
// only some of those makes the fit far worse.
pub type Change =
  | add(Int)
  | remove(Int)
  | slide(Int, Int)  // From the first position to the second.
  | add_pair(Int, Int)
  | remove_pair(Int, Int)
  | recut(List<Int>, List<Int>)  // From the first boundaries to the second.

// Returns the move that undoes this one.
pub fn Move.reverse(self) -> Move {
  change: Change = match @change {
    :add(at) => :remove(at)
    :remove(at) => :add(at)
    :slide(from, to) => :slide(to, from)
    :add_pair(first, second) => :remove_pair(first, second)
    :remove_pair(first, second) => :add_pair(first, second)
    :recut(from, to) => :recut(to, from)
  }

  Move { ..self, change }
}

// Returns how many more pieces there are after the move than before it.
pub fn Move.pieces_gained(self) -> Int {
  match @change {
    :add(_) => 1
    :remove(_) => -1
    :slide(_, _) => 0
    :add_pair(_, _) => 2
    :remove_pair(_, _) => -2
    :recut(from, to) => to.size - from.size
  }
}
