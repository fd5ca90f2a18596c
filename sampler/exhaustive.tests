// Helpers for tests that try every case of a small problem.

import ../models/model { Model }
import ./dice { Dice }
import ./layout { Layout }
import ./move { Move }
import ./prior { ChangePrior }

// Dice that go through every series of rolls in turn, as an odometer does.
pub type EveryRoll { rolls: List<Roll> = [], used: Int = 0, pub readonly chance: F64 = 1.0 }
data Roll { face: Int, sides: Int }

pub fn EveryRoll.new() -> EveryRoll { EveryRoll {} }

fn EveryRoll.next_face(edit self, sides: Int) -> Int {
  if @used == @rolls.size { @rolls.push(Roll { face: 0, sides }) }
  @used += 1
  @rolls[@used - 1].face
}

pub EveryRoll is Dice {
  fn roll(edit self, sides: Int) -> Int {
    @chance /= F64(sides)
    @next_face(sides)
  }

  fn flip(edit self, probability: F64) -> Bool {
    if probability >= 1.0 { return true }
    is_true = @next_face(2) == 0
    @chance *= if is_true { probability } else { 1.0 - probability }
    is_true
  }
}

// Moves on to the next series of rolls, or returns false if there are no more.
pub fn EveryRoll.advance(edit self) -> Bool {
  @used = 0
  @chance = 1.0
  while @rolls.pop() is some(last) {
    if last.face + 1 < last.sides {
      @rolls.push(Roll { ..last, face: last.face + 1 })
      return true
    }
  }

  false
}

// Returns the edges of every segmentation that obeys the rules, by trying each set of boundaries.
pub fn every_segmentation(
  size: Int,
  min_length: Int,
  required: [Int],
  missing: [Int] = [],
) -> List<List<Int>> {
  var found = List<List<Int>>()
  for bits in 0..1 << (size - 1) {
    var edges: List<Int> = [0]
    for at in 1..size {
      if (bits >> (at - 1)) % 2 == 1 { edges.push(at) }
    }

    edges.push(size)
    if obeys(edges, size, min_length, required, missing) { found.push(edges) }
  }

  found
}

pub fn obeys(
  edges: [Int],
  size: Int,
  min_length: Int,
  required: [Int],
  missing: [Int] = [],
) -> Bool {
  for i in 1..edges.size {
    var observed = 0
    for at in edges[i - 1]..edges[i] { observed += Int(not missing.has(at)) }
    if observed < min_length { return false }
  }

  edges.first() == 0 and edges.last() == size and required.all(at => edges.has(at))
}

pub fn layout_with(edges: [Int], min_length: Int, required: [Int]) -> Layout {
  var layout = Layout(edges[edges.size - 1], min_length, required)
  for index in 0..edges.size - 1 {
    (start, at, end) = (edges[index], edges[index + 1], layout.edges[index + 1])
    if at != end { layout.apply(Move { index, start, end, change: :add(at) }) }
  }

  layout
}

// Returns the posterior chance of every segmentation.
pub fn exact_posterior<M: Model>(
  model: M,
  min_length: Int,
  required: [Int],
  prior: ChangePrior,
) -> Map<List<Int>, F64> {
  var chances = Map<List<Int>, F64>(), total = 0.0
  for edges in every_segmentation(model.size(), min_length, required, model.marked_missing()) {
    weight = log_weight(edges, model, min_length, required, prior).exp()
    chances[edges] = weight
    total += weight
  }

  Map.of_pairs(chances.map((edges, weight) => (copy edges, weight / total)))
}

// Returns the log of a segmentation's evidence times its prior, straight from the definition.
pub fn log_weight<M: Model>(
  edges: [Int],
  model: M,
  min_length: Int,
  required: [Int],
  prior: ChangePrior,
) -> F64 {
  (size, missing) = (model.size(), model.marked_missing())
  open_positions = List.filled_by(size, at => at).count(at => {
    obeys(([0, at, size].list() + required).sorted(), size, min_length, required, missing)
  })

  changes = edges.size - required.size - 2
  (taken, left) = (F64(changes), F64(open_positions - changes))
  var total = match prior {
    :expected_changes(mean) => taken * (mean / (1.0 + mean)).ln() - log_choices(taken, left)
    :change_chance(chance) => taken * chance.ln() + left * (1.0 - chance).ln()
  }

  for i in 1..edges.size { total += model.log_evidence(edges[i - 1], edges[i]) }
  total
}

fn log_choices(taken: F64, left: F64) -> F64 {
  (taken + left + 1.0).ln_gamma() - (taken + 1.0).ln_gamma() - (left + 1.0).ln_gamma()
}
