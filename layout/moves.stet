// What a drag has to achieve, with nothing about how. It's judged against every other way that the
// dividers could have moved. These terms are only for claims.

import ./geometry { Axis, Rect }
import ./pane { Panes, minimum_of }
import ./tree { DividerId }
import ./visible { Node, axis_of, position_of }

// How far each divider moves, to the right or down. One that isn't named stays still.
pub type Moves = Map<DividerId, Int>

pub spec fn move_of(moves: Moves, divider: DividerId) -> Int { moves.get(divider) else 0 }

// Whether the moves are all along `axis`, and take no pane below its minimum or further below it.
// The node's own two ends move by `start` and `end`.
pub spec fn allows(
  node: Node,
  rect: Rect,
  axis: Axis,
  panes: Panes,
  moves: Moves,
  start: Int,
  end: Int,
) -> Bool {
  match node {
    :leaf(leaf) => every tab in leaf.tabs {
      rect.length(axis) + end - start >= min(rect.length(axis), minimum_of(panes, tab, axis))
    }
    :branch(branch) => {
      parts = branch.cut(rect)
      move = move_of(moves, branch.divider)
      if branch.axis == axis {
        allows(branch.first, parts.first, axis, panes, moves, start, move)
          and allows(branch.second, parts.second, axis, panes, moves, move, end)
      } else {
        move == 0
          and allows(branch.first, parts.first, axis, panes, moves, start, end)
          and allows(branch.second, parts.second, axis, panes, moves, start, end)
      }
    }
  }
}

// What was on screen before and after `divider` was dragged toward `wanted`.
pub spec data Drag {
  before: Node,
  after: Node,
  window: Rect,
  panes: Panes,
  divider: DividerId,
  wanted: Int,
}

pub spec fn Drag.moved(self, divider: DividerId) -> Int {
  position_of(@after, @window, divider) - position_of(@before, @window, divider)
}

pub spec fn Drag.could_make(self, moves: Moves) -> Bool {
  axis_of(@before, @divider) is some(axis) and allows(@before, @window, axis, @panes, moves, 0, 0)
}

// The moves that it made are ones that the minimums allow.
pub spec fn Drag.squeezes_nothing(self) -> Bool {
  every moves: Moves {
    if (every id: DividerId { move_of(moves, id) == @moved(id) }) { @could_make(moves) }
  }
}

// No moves that the minimums allow would have brought the divider nearer to the mouse.
pub spec fn Drag.follows_the_mouse(self) -> Bool {
  asked = @wanted - position_of(@before, @window, @divider)
  every moves: Moves {
    if @could_make(moves) {
      (asked - @moved(@divider)).abs() <= (asked - move_of(moves, @divider)).abs()
    }
  }
}

// Any such moves that bring the divider to the same place move each of the others at least as far.
pub spec fn Drag.pushes_only_as_needed(self) -> Bool {
  every moves: Moves, id: DividerId {
    if @could_make(moves) and move_of(moves, @divider) == @moved(@divider) {
      @moved(id).abs() <= move_of(moves, id).abs()
    }
  }
}

pub spec fn Drag.is_best(self) -> Bool {
  @squeezes_nothing() and @follows_the_mouse() and @pushes_only_as_needed()
}
