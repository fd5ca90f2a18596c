// Finds the exact chances of a whole step, when there are too many series of rolls to try them all.
//
// A recut places one boundary after another, and several series of rolls lead to each. What happens
// next doesn't depend on which of them it was, so only one is followed further, with the chance of
// them all. Each chance is still measured from the dice of the real `step`.

import ../models/counts { Counts }
import ./chain { step }
import ./dice { Dice }
import ./exhaustive { EveryRoll }
import ./guide { Guide, blind_chances }
import ./layout { Layout }
import ./move { Move }
import ./prior { PriorWeights }

// All that a step needs, apart from its layout and its dice.
pub data Sampler { model: Counts, weights: PriorWeights, guide: Guide }

// The rolls of a recut, up to where it starts on another boundary. `so_far` is what it would
// propose if it placed no more.
data Route { faces: List<Int>, chance: F64, so_far: Move? }

// The roll that picks the guide's table and blind chance, after one for the kind of move and five
// for the stretch.
const table_roll = 6

fn Route.goes_on_like(self, other: Route) -> Bool {
  @so_far is not none and @so_far == other.so_far and @faces[table_roll] == other.faces[table_roll]
}

// Returns the chance that one step makes each move. It leaves out the recuts that begin with one
// that isn't worth following.
pub fn Sampler.move_chances(
  self,
  layout: Layout,
  is_worth_following: fn(Move) -> Bool,
) -> Map<Move, F64> {
  var chances = Map<Move, F64>()
  var routes: List<Route> = [Route { faces: [], chance: 1.0, so_far: none }]
  while routes.pop() is some(route) {
    var branches = List<Route>(), fresh = EveryRoll()
    loop {
      var next = copy layout, dice = Follower { faces: copy route.faces, fresh }
      outcome = step(edit next, @model, @weights, @guide, edit dice)
      made: Move? = if outcome is :accepted(move) { move } else { none }
      chance = route.chance * dice.fresh.chance
      if not dice.has_stopped {
        if made is some(move) { chances.get_or_insert(move, 0.0) += chance }
      } else if made.map(is_worth_following) else true {
        merge(edit branches, Route { faces: dice.faces, chance, so_far: made })
      }

      fresh = dice.fresh
      if not fresh.advance() { break }
    }

    routes.append(branches)
  }

  chances
}

// Returns the chance that one step makes this move, even on a long series.
pub fn Sampler.chance_of(self, layout: Layout, move: Move) -> F64 {
  @move_chances(layout, so_far => begins_with(move, so_far)).get(move) else 0.0
}

fn begins_with(move: Move, so_far: Move) -> Bool {
  (move.start, move.end) == (so_far.start, so_far.end)
    and move.change is :recut(_, to)
    and so_far.change is :recut(_, placed)
    and to.first_items(placed.size) == placed
}

fn merge(edit routes: List<Route>, take route: Route) {
  if edit routes.first_where(other => other.goes_on_like(route)) is some(same) {
    same.chance += route.chance
  } else {
    routes.push(route)
  }
}

// These dice repeat a route's faces, and then show and record fresh ones. They stop when a recut
// starts on its next boundary, which it does with a flip for a blind roll. From there, true and 0
// end the recut and accept it.
data Follower {
  faces: List<Int>,
  fresh: EveryRoll,
  used: Int = 0,
  has_gone_on: Bool = false,
  has_stopped: Bool = false,
}

fn Follower.show(edit self, fresh_face: fn(edit EveryRoll) -> Int) -> Int {
  if @used == @faces.size {
    @faces.push(fresh_face(edit @fresh))
    @has_gone_on = true
  }

  @used += 1
  @faces[@used - 1]
}

Follower is Dice {
  fn roll(edit self, sides: Int) -> Int {
    if @has_stopped { 0 } else { @show((edit dice) => dice.roll(sides)) }
  }

  fn flip(edit self, probability: F64) -> Bool {
    if @has_gone_on and blind_chances.has(probability) { @has_stopped = true }
    @has_stopped or @show((edit dice) => Int(dice.flip(probability))) == 1
  }
}
