// The part of the tree that's on screen, with the size that each part of it needs. It has no closed
// panes, and so no split that has only closed panes on one side.

import ./geometry { Axis, Extent, Pixels, Rect }
import ./pane { PaneId, Panes, find, is_open }
import ./share { Ratio, divide }
import ./tree { DividerId, Tree, places }

pub type Node = leaf(Leaf) | branch(Branch)

pub data Leaf { tabs: List<PaneId>, minimum: Extent } where tabs.size > 0

pub data Branch {
  divider: DividerId,
  thickness: Pixels,
  axis: Axis,
  ratio: Ratio,
  minimum: Extent,
  first: Node,
  second: Node,
}

pub fn Node.minimum(self) -> Extent {
  match self {
    :leaf(leaf) => leaf.minimum
    :branch(branch) => branch.minimum
  }
}

// How many times a pane is a tab in a node.
pub spec fn appearances(node: Node, pane: PaneId) -> Int {
  match node {
    :leaf(leaf) => leaf.tabs.count_of(pane)
    :branch(branch) => appearances(branch.first, pane) + appearances(branch.second, pane)
  }
}

// Returns none if no pane is open.
pub fn open_part(tree: Tree, panes: Panes, thickness: Pixels) -> Node? {
  claim every id: PaneId {
    (if result is some(node) { appearances(node, id) } else { 0 })
      == if is_open(panes, id) { places(tree, id) } else { 0 }
  }

  match tree {
    :group(tabs) => leaf_of(tabs.filter(tab => find(panes, tab).is_open), panes)
    :split(split) => {
      first = open_part(split.first, panes, thickness)
        else return open_part(split.second, panes, thickness)
      second = open_part(split.second, panes, thickness) else return first
      :branch(Branch {
        divider: split.divider,
        thickness,
        axis: split.axis,
        ratio: split.ratio,
        minimum: first.minimum().joined(second.minimum(), split.axis, thickness),
        first,
        second,
      })
    }
  }
}

// A group has room for each of its tabs, so that selecting one never moves a divider.
pub fn leaf_of(take tabs: List<PaneId>, panes: Panes) -> Node? {
  if tabs.is_empty() { return none }

  var minimum = Extent { width: 0, height: 0 }
  for tab in tabs { minimum = minimum.union(find(panes, tab).minimum) }
  :leaf(Leaf { tabs, minimum })
}

pub data Parts { first: Rect, divider: Rect, second: Rect }

// Cuts the branch's rectangle into its two sides and the divider between them.
pub fn Branch.cut(self, rect: Rect) -> Parts {
  minimums = (@first.minimum().along(@axis), @second.minimum().along(@axis))
  shares = divide(rect.length(@axis), @thickness, @ratio, minimums)
  Parts {
    first: rect.band(@axis, 0, shares.first),
    divider: rect.band(@axis, shares.first, shares.divider),
    second: rect.band(@axis, shares.first + shares.divider, shares.second),
  }
}
