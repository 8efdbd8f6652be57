// What it means for a pane to keep its place. These terms are only for claims.

import ./geometry { Axis }
import ./pane { PaneId }
import ./share { Ratio }
import ./tree { DividerId, Tree, places }

// What comes between two panes: they're tabs of one group, or on the two sides of a split.
pub spec type Boundary = tab_order | divider(DividerId, Axis, Ratio)

// Returns what comes between two panes, or none unless `first` comes before `second`.
pub spec fn boundary(tree: Tree, first: PaneId, second: PaneId) -> Boundary? {
  claim result is none or places(tree, first) > 0 and places(tree, second) > 0

  match tree {
    :group(tabs) => if order_of(tabs, first, second) == [first, second] { :tab_order } else { none }
    :split(split) if places(split.first, first) > 0 and places(split.second, second) > 0 =>
      :divider(split.divider, split.axis, split.ratio)
    :split(split) => boundary(split.first, first, second) else boundary(split.second, first, second)
  }
}

// Returns just these two tabs, in the order that the group has them.
pub spec fn order_of(tabs: [PaneId], one: PaneId, other: PaneId) -> [PaneId] {
  claim every tab in result { tabs.count_of(tab) > 0 }

  tabs.filter(tab => tab == one or tab == other)
}

// Whether any two panes other than `moved`, open or closed, are as they were to each other.
pub spec fn keeps_places(after: Tree, before: Tree, moved: PaneId) -> Bool {
  every first: PaneId, second: PaneId {
    first == moved
      or second == moved
      or boundary(after, first, second) == boundary(before, first, second)
  }
}
