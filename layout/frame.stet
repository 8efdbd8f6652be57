// The rectangles that the host draws.

import ./geometry { Axis, Extent, Rect }
import ./pane { PaneId, Panes, find, has_room, selected_at }
import ./sides { is_leaf_in }
import ./tree { DividerId }
import ./visible {
  Node, appearances, axis_of, branches, has_thickness, has_unique_ids, is_measured, position_of,
}

// One or more open panes that share a rectangle. `front` is the tab to show in it.
pub data Group { rect: Rect, tabs: List<PaneId>, front: PaneId }

// `axis` is the way that it moves, so a `horizontal` one is an upright bar.
pub data Divider { id: DividerId, axis: Axis, rect: Rect }

pub data Frame {
  groups: List<Group>,
  dividers: List<Divider>,
  // The smallest window that has room for these groups' minimums and for the dividers.
  minimum: Extent,
}

pub spec fn has_pixel(rect: Rect, x: Int, y: Int) -> Bool {
  rect.x <= x < rect.x + rect.width and rect.y <= y < rect.y + rect.height
}

// How many groups and dividers have the pixel at `x`, `y`.
pub spec fn layers(frame: Frame, x: Int, y: Int) -> Int {
  frame.groups.count(group => has_pixel(group.rect, x, y))
    + frame.dividers.count(divider => has_pixel(divider.rect, x, y))
}

// How many times a pane is a tab in a frame.
pub spec fn times_shown(frame: Frame, pane: PaneId) -> Int {
  frame.groups.sum(group => group.tabs.count_of(pane))
}

// How many of a frame's dividers have this id.
pub spec fn times_drawn(frame: Frame, id: DividerId) -> Int {
  frame.dividers.count(divider => divider.id == id)
}

// Whether every tab of every group has at least its pane's minimum.
pub spec fn keeps_minimums(groups: [Group], axis: Axis, panes: Panes) -> Bool {
  every group in groups { has_room(group.rect.length(axis), axis, group.tabs, panes) }
}

// Whether every divider that moves along `axis` is this thick.
pub spec fn keeps_thickness(dividers: [Divider], axis: Axis, thickness: Int) -> Bool {
  every divider in dividers {
    divider.axis != axis or divider.rect.length(axis) == thickness
  }
}

// Whether each group's `front` is one of its tabs, and none of them was selected after it.
pub spec fn shows_latest_tabs(groups: [Group], panes: Panes) -> Bool {
  every group in groups {
    group.tabs.has(group.front)
      and every tab in group.tabs { selected_at(panes, tab) <= selected_at(panes, group.front) }
  }
}

pub fn lay_out(root: Node?, window: Rect, panes: Panes) -> Frame {
  var frame = Frame { groups: [], dividers: [], minimum: Extent { width: 0, height: 0 } }
  if root is some(node) {
    frame.minimum = node.minimum()
    frame.place(node, window, panes)
  }

  frame
}

fn Frame.place(edit self, node: Node, rect: Rect, panes: Panes) {
  claim every x: Int, y: Int {
    layers(self, x, y) == layers(old self, x, y) + if has_pixel(rect, x, y) { 1 } else { 0 }
  }

  claim every id: PaneId {
    times_shown(self, id) == times_shown(old self, id) + appearances(node, id)
  }

  claim every id: DividerId {
    times_drawn(self, id) == times_drawn(old self, id) + branches(node, id)
  }

  claim every divider in @dividers {
    if has_unique_ids(node) and not (old @dividers).has(divider) {
      axis_of(node, divider.id) == divider.axis
        and position_of(node, rect, divider.id) == divider.rect.start(divider.axis)
    }
  }

  claim every group in @groups { (old @groups).has(group) or is_leaf_in(node, rect, group) }
  claim @groups.size - @dividers.size == old (@groups.size - @dividers.size) + 1
  claim @minimum == old @minimum
  claim if shows_latest_tabs(old @groups, panes) { shows_latest_tabs(@groups, panes) }
  claim every axis: Axis {
    if is_measured(node, axis, panes) and rect.length(axis) >= node.minimum().along(axis) {
      if keeps_minimums(old @groups, axis, panes) { keeps_minimums(@groups, axis, panes) }
    }
  }

  claim every axis: Axis, thickness: Int {
    if is_measured(node, axis, panes)
        and has_thickness(node, thickness)
        and rect.length(axis) >= node.minimum().along(axis)
        and keeps_thickness(old @dividers, axis, thickness) {
      keeps_thickness(@dividers, axis, thickness)
    }
  }

  match node {
    :leaf(leaf) => {
      front = leaf.tabs.max_by(tab => find(panes, tab).selected_at) else panic("a leaf has a tab")
      @groups.push(Group { rect, tabs: leaf.tabs, front })
    }
    :branch(branch) => {
      parts = branch.cut(rect)
      @place(branch.first, parts.first, panes)
      @dividers.push(Divider { id: branch.divider, axis: branch.axis, rect: parts.divider })
      @place(branch.second, parts.second, panes)
    }
  }
}
