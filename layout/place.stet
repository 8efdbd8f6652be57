// What it means for a pane to keep its place, or to be dropped at one. These terms are only for
// claims.

import ./geometry { Axis }
import ./pane { PaneId, Panes, is_open }
import ./share { Ratio }
import ./tree { DividerId, Drop, Side, Tree, places }

// What comes between two panes: they're tabs of one group, or on the two sides of a split.
pub spec type Boundary = tab_order | divider(DividerId, Axis, Ratio)

// Returns what comes between two panes, or none unless `first` comes before `second`.
pub spec fn boundary(tree: Tree, first: PaneId, second: PaneId) -> Boundary? {
  claim result is none or places(tree, first) > 0 and places(tree, second) > 0

  match tree {
    :group(tabs) => if order_of(tabs, first, second) == [first, second] { :tab_order } else { none }
    :split(split) if places(split.first, first) > 0 and places(split.second, second) > 0 =>
      :divider(split.divider, split.axis, split.ratio)
    :split(split) => boundary(split.first, first, second) else boundary(split.second, first, second)
  }
}

// Returns just these two tabs, in the order that the group has them.
pub spec fn order_of(tabs: [PaneId], one: PaneId, other: PaneId) -> [PaneId] {
  spec counts = (tabs.count_of(one), tabs.count_of(other))

  claim every tab in result { tabs.count_of(tab) > 0 }
  claim if counts == (0, 0) { result == [] }
  claim if counts == (1, 0) { result == [one] }
  claim if counts == (0, 1) { result == [other] }
  claim if counts == (1, 1) and one != other { result == [one, other] or result == [other, one] }

  tabs.filter(tab => tab == one or tab == other)
}

pub proof fn order_is_symmetric(tabs: [PaneId], one: PaneId, other: PaneId) {
  claim order_of(tabs, one, other) == order_of(tabs, other, one)
}

// Whether any two panes other than `moved`, open or closed, are as they were to each other.
pub spec fn keeps_places(after: Tree, before: Tree, moved: PaneId) -> Bool {
  every first: PaneId, second: PaneId {
    first == moved
      or second == moved
      or boundary(after, first, second) == boundary(before, first, second)
  }
}

// Whether a drop has one meaning: no pane is in the tree twice, and its target is there.
pub spec fn can_take(tree: Tree, drop: Drop) -> Bool {
  if drop.target() is some(target) and places(tree, target) == 0 { return false }
  every id: PaneId { places(tree, id) <= 1 }
}

// Whether `pane` is where `drop` asked for it, as seen from each other pane that has a place.
pub spec fn has_landed(after: Tree, before: Tree, pane: PaneId, drop: Drop) -> Bool {
  every other: PaneId {
    other == pane or places(before, other) == 0 or is_at_drop(after, before, pane, drop, other)
  }
}

spec fn is_at_drop(after: Tree, before: Tree, pane: PaneId, drop: Drop, other: PaneId) -> Bool {
  // To a pane outside the target's group, it's where the target was.
  if drop.target() is some(target) and not shares_group(before, target, other) {
    return boundary(after, pane, other) == boundary(before, target, other)
      and boundary(after, other, pane) == boundary(before, other, target)
  }

  match drop {
    :edge(side) => is_beside(after, pane, side, other, 4)
    :beside(beside) => is_beside(after, pane, beside.side, other, 2)
    :before(target) if boundary(before, other, target) is none =>
      boundary(after, pane, other) == :tab_order
    :before(_) | :into(_) => boundary(after, other, pane) == :tab_order
  }
}

spec fn shares_group(tree: Tree, one: PaneId, other: PaneId) -> Bool {
  one == other
    or boundary(tree, one, other) == :tab_order
    or boundary(tree, other, one) == :tab_order
}

// Whether no other tab of this pane's group is open.
pub spec fn is_lone_tab(tree: Tree, pane: PaneId, panes: Panes) -> Bool {
  every other: PaneId {
    if is_open(panes, other) and shares_group(tree, pane, other) { other == pane }
  }
}

// Whether a split has `pane` on this side of `other`, and gives it one of `parts` equal parts.
pub spec fn is_beside(tree: Tree, pane: PaneId, side: Side, other: PaneId, parts: Int) -> Bool {
  ahead = boundary(tree, pane, other)
  behind = boundary(tree, other, pane)
  match side {
    :left => ahead is :divider(_, :horizontal, ratio) and is_ratio(ratio, 1, parts - 1)
    :top => ahead is :divider(_, :vertical, ratio) and is_ratio(ratio, 1, parts - 1)
    :right => behind is :divider(_, :horizontal, ratio) and is_ratio(ratio, parts - 1, 1)
    :bottom => behind is :divider(_, :vertical, ratio) and is_ratio(ratio, parts - 1, 1)
  }
}

spec fn is_ratio(ratio: Ratio, first: Int, second: Int) -> Bool {
  ratio.first == first and ratio.second == second
}
