// The part of the tree that's on screen, with the size that each part of it needs. It has no closed
// panes, and so no split that has only closed panes on one side.

import ./geometry { Axis, Extent, Length, Pixels, Rect }
import ./pane { PaneId, Panes, find, has_room, is_open, minimum_of }
import ./place { order_of }
import ./share { Ratio, divide }
import ./sides { follows_tree }
import ./tree { DividerId, Ratios, Tree, places, splits, with_ratios }

pub type Node = leaf(Leaf) | branch(Branch)

pub data Leaf { tabs: List<PaneId>, minimum: Extent } where tabs.size > 0

pub data Branch {
  divider: DividerId,
  thickness: Pixels,
  axis: Axis,
  ratio: Ratio,
  minimum: Extent,
  first: Node,
  second: Node,
}

pub fn Node.minimum(self) -> Extent {
  match self {
    :leaf(leaf) => leaf.minimum
    :branch(branch) => branch.minimum
  }
}

// How many times a pane is a tab in a node.
pub spec fn appearances(node: Node, pane: PaneId) -> Int {
  claim result >= 0

  match node {
    :leaf(leaf) => leaf.tabs.count_of(pane)
    :branch(branch) => appearances(branch.first, pane) + appearances(branch.second, pane)
  }
}

// How many of a node's branches have this divider.
pub spec fn branches(node: Node, divider: DividerId) -> Int {
  claim result >= 0
  claim result == 0 or Int.min_value() <= divider <= Int.max_value()

  :branch(branch) = node else return 0
  inside = branches(branch.first, divider) + branches(branch.second, divider)
  if branch.divider == divider { inside + 1 } else { inside }
}

pub spec fn has_unique_ids(node: Node) -> Bool {
  every id: DividerId { branches(node, id) <= 1 }
}

// Returns the way that a divider moves, or none if it isn't in the node.
pub spec fn axis_of(node: Node, divider: DividerId) -> Axis? {
  claim (result is none) == (branches(node, divider) == 0)

  :branch(branch) = node else return none
  if branch.divider == divider { return branch.axis }
  axis_of(branch.first, divider) else axis_of(branch.second, divider)
}

// Returns a divider's left or top edge when the node fills `rect`, or 0 if it isn't in the node.
pub spec fn position_of(node: Node, rect: Rect, divider: DividerId) -> Int {
  claim branches(node, divider) > 0 or result == 0

  :branch(branch) = node else return 0
  parts = branch.cut(rect)
  if branch.divider == divider { return parts.divider.start(branch.axis) }
  if branches(branch.first, divider) > 0 { return position_of(branch.first, parts.first, divider) }
  position_of(branch.second, parts.second, divider)
}

// Whether the panes could all have their minimums in `length`, with the dividers in just the right
// places. It takes no notice of the minimums that the nodes store.
pub spec fn could_fit(node: Node, length: Int, axis: Axis, panes: Panes) -> Bool {
  match node {
    :leaf(leaf) => has_room(length, axis, leaf.tabs, panes)
    :branch(branch) if branch.axis == axis => any first: Length {
      could_fit(branch.first, first, axis, panes)
        and could_fit(branch.second, length - first - branch.thickness, axis, panes)
    }
    :branch(branch) =>
      could_fit(branch.first, length, axis, panes) and could_fit(branch.second, length, axis, panes)
  }
}

// Whether `length` is the largest of these tabs' minimums.
spec fn is_largest(length: Int, axis: Axis, tabs: [PaneId], panes: Panes) -> Bool {
  has_room(length, axis, tabs, panes)
    and (length == 0 or any tab in tabs { length == minimum_of(panes, tab, axis) })
}

// Whether the minimum that each node stores is just what its panes and dividers need.
pub spec fn is_measured(node: Node, axis: Axis, panes: Panes) -> Bool {
  length = node.minimum().along(axis)
  match node {
    :leaf(leaf) => is_largest(length, axis, leaf.tabs, panes)
    :branch(branch) => {
      first = branch.first.minimum().along(axis)
      second = branch.second.minimum().along(axis)
      is_measured(branch.first, axis, panes)
        and is_measured(branch.second, axis, panes)
        and length
          == if branch.axis == axis {
            first + branch.thickness + second
          } else {
            max(first, second)
          }
    }
  }
}

// Whether each branch allows for a divider that's this thick.
pub spec fn has_thickness(node: Node, thickness: Int) -> Bool {
  :branch(branch) = node else return true
  branch.thickness == thickness
    and has_thickness(branch.first, thickness)
    and has_thickness(branch.second, thickness)
}

// A stored minimum is no larger than it has to be.
pub proof fn minimum_is_needed(node: Node, length: Int, axis: Axis, panes: Panes) {
  claim if is_measured(node, axis, panes) and could_fit(node, length, axis, panes) {
    length >= node.minimum().along(axis)
  }

  if node is :branch(branch) {
    prove every first: Length {
      if is_measured(node, axis, panes)
          and could_fit(branch.first, first, axis, panes)
          and could_fit(branch.second, length - first - branch.thickness, axis, panes) {
        length >= node.minimum().along(axis)
      }
    } by {
      minimum_is_needed(branch.first, first, axis, panes)
      minimum_is_needed(branch.second, length - first - branch.thickness, axis, panes)
    }

    minimum_is_needed(branch.first, length, axis, panes)
    minimum_is_needed(branch.second, length, axis, panes)
  }
}

// Returns none if no pane is open.
pub fn open_part(tree: Tree, panes: Panes, thickness: Pixels) -> Node? {
  claim every id: PaneId {
    (if result is some(node) { appearances(node, id) } else { 0 })
      == if is_open(panes, id) { places(tree, id) } else { 0 }
  }

  claim if result is some(node) {
    every axis: Axis { is_measured(node, axis, panes) }
  }

  claim if result is some(node) {
    every id: DividerId { branches(node, id) <= splits(tree, id) }
  }

  claim if result is some(node) { has_thickness(node, thickness) }
  claim if result is some(node) { follows_tree(node, tree) }

  match tree {
    :group(tabs) => leaf_of(open_tabs(tabs, panes), panes)
    :split(split) => {
      first = open_part(split.first, panes, thickness)
        else return open_part(split.second, panes, thickness)
      second = open_part(split.second, panes, thickness) else return first
      :branch(Branch {
        divider: split.divider,
        thickness,
        axis: split.axis,
        ratio: split.ratio,
        minimum: first.minimum().joined(second.minimum(), split.axis, thickness),
        first,
        second,
      })
    }
  }
}

fn open_tabs(tabs: [PaneId], panes: Panes) -> List<PaneId> {
  claim every id: PaneId {
    result.count_of(id) == if is_open(panes, id) { tabs.count_of(id) } else { 0 }
  }

  claim every one: PaneId, other: PaneId {
    if is_open(panes, one) and is_open(panes, other) {
      order_of(result, one, other) == order_of(tabs, one, other)
    }
  }

  tabs.filter(tab => find(panes, tab).status is :open)
}

// Returns the same node, with new ratios for the branches that `ratios` names.
pub spec fn adjusted(node: Node, ratios: Ratios) -> Node {
  claim result.minimum() == node.minimum()
  claim every id: DividerId {
    branches(result, id) == branches(node, id) and axis_of(result, id) == axis_of(node, id)
  }

  :branch(branch) = node else return node
  :branch(Branch {
    ..branch,
    ratio: ratios.get(branch.divider) else branch.ratio,
    first: adjusted(branch.first, ratios),
    second: adjusted(branch.second, ratios),
  })
}

// New ratios in the tree are the same new ratios on screen, and change nothing else there.
pub proof fn ratios_reach_the_screen(tree: Tree, ratios: Ratios, panes: Panes, thickness: Pixels) {
  claim if open_part(tree, panes, thickness) returns before
      and open_part(with_ratios(tree, ratios), panes, thickness) returns after {
    if before is some(node) { after == adjusted(node, ratios) } else { after is none }
  }

  unfold open_part
  if tree is :split(split) {
    ratios_reach_the_screen(split.first, ratios, panes, thickness)
    ratios_reach_the_screen(split.second, ratios, panes, thickness)
  }
}

// A group has room for each of its tabs, so that selecting one never moves a divider.
pub fn leaf_of(take tabs: List<PaneId>, panes: Panes) -> Node? {
  claim if result is some(node) {
    every axis: Axis { is_measured(node, axis, panes) }
  }

  claim result is not some(:branch(_))
  claim if result is some(:leaf(leaf)) { leaf.tabs == old tabs } else { (old tabs).is_empty() }

  if tabs.is_empty() { return none }

  var minimum = Extent { width: 0, height: 0 }
  for at, tab in tabs {
    invariant is_largest(minimum.width, :horizontal, tabs[..at], panes)
    invariant is_largest(minimum.height, :vertical, tabs[..at], panes)

    minimum = minimum.union(find(panes, tab).minimum)
  }

  :leaf(Leaf { tabs, minimum })
}

pub data Parts { first: Rect, divider: Rect, second: Rect }

// Cuts the branch's rectangle into its two sides and the divider between them.
pub fn Branch.cut(self, rect: Rect) -> Parts { @cut_by(@ratio, rect) }

pub fn Branch.cut_by(self, ratio: Ratio, rect: Rect) -> Parts {
  minimums = (@first.minimum().along(@axis), @second.minimum().along(@axis))
  shares = divide(rect.length(@axis), @thickness, ratio, minimums)
  Parts {
    first: rect.band(@axis, 0, shares.first),
    divider: rect.band(@axis, shares.first, shares.divider),
    second: rect.band(@axis, shares.first + shares.divider, shares.second),
  }
}

// If a branch has room for its minimums, its divider is within a pixel of where its ratio puts it.
// A side only gets more than that when it's at its minimum.
pub proof fn cut_keeps_proportions(branch: Branch, rect: Rect) {
  spec parts = branch.cut(rect)
  spec first = parts.first.length(branch.axis)
  spec second = parts.second.length(branch.axis)
  spec first_needs = branch.first.minimum().along(branch.axis)
  spec second_needs = branch.second.minimum().along(branch.axis)

  claim if rect.length(branch.axis) >= first_needs + branch.thickness + second_needs {
    (first == first_needs or first * branch.ratio.second <= second * branch.ratio.first)
      and (second == second_needs
        or (first + 1) * branch.ratio.second > (second - 1) * branch.ratio.first)
  }
}
