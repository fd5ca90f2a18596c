// One way to cut the series, which is a sample from the chain or the summary of them all.

import random { Rng }
import ./models/gaps { count_observed }
import ./models/model { Model, has_bad_level }
import ./problem { Problem }
import ./sampler/layout { are_spaced }

// The values from `start` up to but not including `end`, and their level. A sample's is drawn.
pub data Piece { start: Int, end: Int, level: F64 }

pub type Segmentation { pub readonly pieces: List<Piece> }
  claim @pieces.size >= 1 and @pieces[0].start == 0
  claim every piece in @pieces { piece.start < piece.end and piece.level.is_finite() }
  claim every i in 1..@pieces.size { @pieces[i].start == @pieces[i - 1].end }
  claim every i in 0..@pieces.size {
    every j in 0..i { @pieces[j].end <= @pieces[i].start }
  }

// The number of positions that it covers.
pub fn Segmentation.size(self) -> Int { @pieces[@pieces.size - 1].end }

// Returns where each piece but the first starts, in order.
pub fn Segmentation.boundaries(self) -> List<Int> {
  claim result.size == @pieces.size - 1
  claim every i, at in result { at == @pieces[i].end }

  @pieces[1..].map(piece => piece.start)
}

// Whether a piece other than the first starts here.
pub spec fn Segmentation.changes_at(self, at: Int) -> Bool {
  at > 0 and any piece in @pieces { piece.start == at }
}

pub spec fn Segmentation.changes_between(self, start: Int, end: Int) -> Bool {
  any piece in @pieces { piece.start > 0 and start <= piece.start < end }
}

// The level of the piece that holds this position.
pub spec fn Segmentation.level_at(self, at: Int) -> F64 {
  claim every piece in @pieces {
    if piece.start <= at < piece.end { identical(result, piece.level) }
  }

  @pieces[@pieces.find_where(piece => at < piece.end) else 0].level
}

pub spec fn Segmentation.obeys(
  self,
  size: Int,
  missing: [Int],
  min_length: Int,
  required: [Int],
) -> Bool {
  @pieces[@pieces.size - 1].end == size
    and (every piece in @pieces { piece.end - piece.start >= min_length })
    and (every piece in @pieces {
      count_observed(missing, piece.end) - count_observed(missing, piece.start) >= min_length
    })
    and every at in required {
      at == size or any piece in @pieces { piece.start == at }
    }
}

// Returns the pieces between these positions, each with a newly drawn level.
pub fn draw<M: Model>(edges: [Int], model: M, edit rng: Rng) -> Segmentation fails Problem {
  proved require edges.size >= 2 and edges[0] == 0 and are_spaced(edges, 1)
  claim if succeeds {
    has_edges(result.pieces, edges) and result.pieces.size == edges.size - 1
  }

  claim if fails reason { has_bad_level(model, reason) }

  var pieces = List<Piece>()
  for i in 0..edges.size - 1 {
    (start, end) = (edges[i], edges[i + 1])
    level = model.draw_level(start, end, edit rng)
    if not level.is_finite() { fail :bad_level(start, end) }
    pieces.push(Piece { start, end, level })
  }

  Segmentation { pieces }
}

// Returns the pieces between these positions, with these levels.
pub fn with_levels(edges: [Int], levels: [F64]) -> Segmentation {
  proved require edges.size >= 2 and edges[0] == 0 and are_spaced(edges, 1)
  proved require levels.size == edges.size - 1
  require levels.all(level => level.is_finite())
  claim has_edges(result.pieces, edges) and result.pieces.size == levels.size

  Segmentation {
    pieces: List.filled_by(levels.size, i => Piece {
      start: edges[i],
      end: edges[i + 1],
      level: levels[i],
    }),
  }
}

pub spec fn has_edges(pieces: [Piece], edges: [Int]) -> Bool {
  pieces.size < edges.size
    and every i, piece in pieces { piece.start == edges[i] and piece.end == edges[i + 1] }
}
