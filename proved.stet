// Laws about several calls. This file is only here for its proofs, and users can't import it.

import ./sampler/layout { Layout }
import ./sampler/move { Move }

pub fn reverse_undoes_move(edit layout: Layout, move: Move) {
  proved require layout.allows(move)
  claim layout.edges == old layout.edges

  layout.apply(move)
  layout.apply(move.reverse())
}
