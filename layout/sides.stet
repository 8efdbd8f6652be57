// What it means to draw each pane in its place, which ties the tree to the rectangles on screen.
// These terms are only for claims.

import ./frame { Group }
import ./geometry { Axis, Rect }
import ./pane { PaneId }
import ./place { Boundary, boundary, order_of }
import ./tree { Tree }
import ./visible { Node, appearances, axis_of, branches, has_unique_ids, position_of }

// A pane on screen, and the group that it's in.
spec data Tab { pane: PaneId, group: Group }

// Whether any two panes in these groups are drawn as the tree has them, when `root` fills `window`.
pub spec fn draws_places(groups: [Group], tree: Tree, root: Node, window: Rect) -> Bool {
  every first: Tab, second: Tab {
    if first.is_in(groups) and second.is_in(groups) and first.pane != second.pane {
      is_drawn(boundary(tree, first.pane, second.pane), first, second, root, window)
    }
  }
}

spec fn Tab.is_in(self, groups: [Group]) -> Bool { groups.has(@group) and @group.tabs.has(@pane) }

// Whether they're tabs of one group in that order, or on those sides of that divider.
spec fn is_drawn(between: Boundary?, first: Tab, second: Tab, node: Node, rect: Rect) -> Bool {
  match between {
    some(:tab_order) =>
      order_of(first.group.tabs, first.pane, second.pane) == [first.pane, second.pane]
    some(:divider(id, axis, _)) => axis_of(node, id) == axis
      and end_of(first.group.rect, axis)
        <= position_of(node, rect, id)
        <= second.group.rect.start(axis)
    none => true
  }
}

spec fn end_of(rect: Rect, axis: Axis) -> Int { rect.start(axis) + rect.length(axis) }

// Whether a node has the same boundaries between its panes as the tree does.
pub spec fn follows_tree(node: Node, tree: Tree) -> Bool {
  every first: PaneId, second: PaneId {
    if first != second and appearances(node, first) > 0 and appearances(node, second) > 0 {
      boundary_in(node, first, second) == boundary(tree, first, second)
    }
  }
}

// The same as `boundary`, for the panes that are on screen.
spec fn boundary_in(node: Node, first: PaneId, second: PaneId) -> Boundary? {
  claim result is none or appearances(node, first) > 0 and appearances(node, second) > 0
  claim if result is some(:divider(id, _, _)) { branches(node, id) > 0 }

  :branch(branch) = node else {
    return if node is :leaf(leaf) and order_of(leaf.tabs, first, second) == [first, second] {
      :tab_order
    } else {
      none
    }
  }

  if appearances(branch.first, first) > 0 and appearances(branch.second, second) > 0 {
    return :divider(branch.divider, branch.axis, branch.ratio)
  }

  boundary_in(branch.first, first, second) else boundary_in(branch.second, first, second)
}

// Whether a group has the tabs and the rectangle of one of the node's leaves, when it fills `rect`.
pub spec fn is_leaf_in(node: Node, rect: Rect, group: Group) -> Bool {
  claim if result {
    every pane: PaneId { group.tabs.count_of(pane) <= appearances(node, pane) }
  }

  claim if result {
    every axis: Axis {
      rect.start(axis) <= group.rect.start(axis) and end_of(group.rect, axis) <= end_of(rect, axis)
    }
  }

  match node {
    :leaf(leaf) => group.tabs == leaf.tabs and group.rect == rect
    :branch(branch) => {
      parts = branch.cut(rect)
      is_leaf_in(branch.first, parts.first, group) or is_leaf_in(branch.second, parts.second, group)
    }
  }
}

pub proof fn places_are_drawn(groups: [Group], tree: Tree, root: Node, window: Rect) {
  require has_unique_ids(root), follows_tree(root, tree)
  require every pane: PaneId { appearances(root, pane) <= 1 }
  require every group in groups { is_leaf_in(root, window, group) }

  claim draws_places(groups, tree, root, window)

  prove every first: Tab, second: Tab {
    if first.is_in(groups) and second.is_in(groups) {
      is_drawn(boundary_in(root, first.pane, second.pane), first, second, root, window)
    }
  } by {
    boundary_is_drawn(first, second, root, window)
  }
}

proof fn boundary_is_drawn(first: Tab, second: Tab, node: Node, rect: Rect) {
  claim if has_unique_ids(node) and first.is_only_in(node, rect) and second.is_only_in(node, rect) {
    is_drawn(boundary_in(node, first.pane, second.pane), first, second, node, rect)
  }

  if node is :branch(branch) {
    parts = branch.cut(rect)
    boundary_is_drawn(first, second, branch.first, parts.first)
    boundary_is_drawn(first, second, branch.second, parts.second)
  }
}

// Whether its group is one of the node's leaves, and the only one that has its pane.
spec fn Tab.is_only_in(self, node: Node, rect: Rect) -> Bool {
  is_leaf_in(node, rect, @group) and @group.tabs.has(@pane) and appearances(node, @pane) <= 1
}
