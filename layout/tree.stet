// Where each pane belongs. A closed pane stays in this tree, and that's how its place is
// remembered. One that has never been open isn't in it.

import ./geometry { Axis }
import ./pane { PaneId, Panes, find }
import ./place {
  can_take, has_landed, is_beside, is_lone_tab, keeps_places, order_is_symmetric, order_of,
}
import ./share { Ratio }

// A layout never gives the same id to two dividers.
pub type DividerId = Int

pub type Side = left | right | top | bottom

pub data Beside { pane: PaneId, side: Side }

// Where to dock a pane. A group is named by any of its tabs, even the one that's being moved.
pub type Drop =
  // Along a whole edge of the window, taking a quarter of it.
  | edge(Side)
  // Next to a group, taking half of its space.
  | beside(Beside)
  // In this pane's group, as the last tab.
  | into(PaneId)
  // In this pane's group, as the tab before it.
  | before(PaneId)

pub fn Drop.target(self) -> PaneId? {
  match self {
    :edge(_) => none
    :beside(beside) => beside.pane
    :into(pane) | :before(pane) => pane
  }
}

// A group with no tabs is the empty tree, and is never a side of a split.
pub type Tree = group(List<PaneId>) | split(Split)

pub data Split { divider: DividerId, axis: Axis, ratio: Ratio, first: Tree, second: Tree }

// How many times a pane is in a tree.
pub spec fn places(tree: Tree, pane: PaneId) -> Int {
  claim result >= 0

  match tree {
    :group(tabs) => tabs.count_of(pane)
    :split(split) => places(split.first, pane) + places(split.second, pane)
  }
}

// How many of a tree's splits have this divider.
pub spec fn splits(tree: Tree, divider: DividerId) -> Int {
  claim result >= 0

  :split(split) = tree else return 0
  inside = splits(split.first, divider) + splits(split.second, divider)
  if split.divider == divider { inside + 1 } else { inside }
}

// Whether no side of a split is empty.
pub spec fn is_tidy(tree: Tree) -> Bool {
  :split(split) = tree else return true
  split.first is not :group([])
    and split.second is not :group([])
    and is_tidy(split.first)
    and is_tidy(split.second)
}

pub type Ratios = Map<DividerId, Ratio>

// Returns the same groups and splits, with new ratios for the splits that `ratios` names.
pub spec fn with_ratios(tree: Tree, ratios: Ratios) -> Tree {
  :split(split) = tree else return tree
  :split(Split {
    ..split,
    ratio: ratios.get(split.divider) else split.ratio,
    first: with_ratios(split.first, ratios),
    second: with_ratios(split.second, ratios),
  })
}

// Changes the ratios of the splits that `ratios` names.
pub fn Tree.set_ratios(edit self, ratios: Ratios) {
  claim self == with_ratios(old self, ratios)
  claim every id: PaneId { places(self, id) == places(old self, id) }
  claim every id: DividerId { splits(self, id) == splits(old self, id) }
  claim is_tidy(self) == is_tidy(old self)

  :split(split) = edit self else return
  if ratios.get(split.divider) is some(ratio) { split.ratio = ratio }
  split.first.set_ratios(ratios)
  split.second.set_ratios(ratios)
}

pub fn without(tree: Tree, pane: PaneId) -> Tree {
  claim every id: PaneId {
    places(result, id) == if id == pane { 0 } else { places(tree, id) }
  }

  claim keeps_places(result, tree, pane)
  claim every id: DividerId { splits(result, id) <= splits(tree, id) }
  claim is_tidy(result)

  match tree {
    :group(tabs) => :group(other_tabs(tabs, pane))
    :split(split) => join(Split {
      ..split,
      first: without(split.first, pane),
      second: without(split.second, pane),
    })
  }
}

// A group's only open tab stays where it is if it's dropped beside itself. Moving it would split it
// from the closed tabs, and the user wouldn't see that until one of those reopened.
pub fn stays_in_group(tree: Tree, pane: PaneId, drop: Drop, panes: Panes) -> Bool {
  drop is :beside(beside) and beside.pane == pane and not has_other_open_tab(tree, pane, panes)
}

// Whether another tab of this pane's group is open.
fn has_other_open_tab(tree: Tree, pane: PaneId, panes: Panes) -> Bool {
  claim if every id: PaneId { places(tree, id) <= 1 } {
    result == not is_lone_tab(tree, pane, panes)
  }

  match tree {
    :group(tabs) =>
      tabs.has(pane) and tabs.any(tab => tab != pane and find(panes, tab).status is :open)
    :split(split) =>
      has_other_open_tab(split.first, pane, panes) or has_other_open_tab(split.second, pane, panes)
  }
}

// Returns the tree with `pane` at `drop` and nowhere else. If that takes a new split, it gets the
// id `divider`.
pub fn docked(tree: Tree, pane: PaneId, drop: Drop, divider: DividerId) -> Tree {
  claim every id: PaneId { id == pane or places(result, id) == places(tree, id) }
  claim if drop.target() is none { places(result, pane) == 1 }
  claim if drop.target() is some(target) and places(tree, target) <= 1 {
    places(result, pane) == places(tree, target)
  }

  claim keeps_places(result, tree, pane)
  claim if can_take(tree, drop) { has_landed(result, tree, pane, drop) }
  claim is_tidy(result)

  // It adds no other divider, and adds that one at most once for each place that the target has.
  claim every id: DividerId { id == divider or splits(result, id) <= splits(tree, id) }
  claim splits(result, divider) - splits(tree, divider)
    <= if drop.target() is some(target) { places(tree, target) } else { 1 }

  if drop is :edge(side) { return attach(without(tree, pane), pane, side, 4, divider) }

  // The pane leaves and arrives in one pass, since it may itself be what names the target.
  match tree {
    :group(tabs) => docked_in_group(tabs, pane, drop, divider)
    :split(split) => {
      first = docked(split.first, pane, drop, divider)
      second = docked(split.second, pane, drop, divider)
      join(Split { ..split, first, second })
    }
  }
}

// A drop calls this for every group, so inlining it saves time.
inline fn docked_in_group(tabs: [PaneId], pane: PaneId, drop: Drop, divider: DividerId) -> Tree {
  claim keeps_places(result, :group(tabs), pane)
  claim if drop is not :edge(_) and can_take(:group(tabs), drop) {
    has_landed(result, :group(tabs), pane, drop)
  }

  // The prover finds this without the lemma too, but only after a long search.
  prove every one: PaneId, other: PaneId {
    order_of(tabs, one, other) == order_of(tabs, other, one)
  } by {
    order_is_symmetric(tabs, one, other)
  }

  match drop {
    :beside(beside) if tabs.has(beside.pane) =>
      attach(:group(other_tabs(tabs, pane)), pane, beside.side, 2, divider)
    :into(target) if tabs.has(target) => :group(between(tabs, pane, []))
    :before(target) if tabs.find(target) is some(at) => {
      prove every one: PaneId, other: PaneId {
        order_of(tabs, one, other)
          == order_of(tabs[..at], one, other) + order_of(tabs[at..], one, other)
      }

      :group(between(tabs[..at], pane, tabs[at..]))
    }
    else => :group(other_tabs(tabs, pane))
  }
}

// Joins two runs of tabs, with `pane` between them and nowhere else.
fn between(left: [PaneId], pane: PaneId, right: [PaneId]) -> List<PaneId> {
  claim every id: PaneId {
    result.count_of(id) == if id == pane { 1 } else { left.count_of(id) + right.count_of(id) }
  }

  claim every one: PaneId, other: PaneId {
    one == pane
      or other == pane
      or order_of(result, one, other) == order_of(left, one, other) + order_of(right, one, other)
  }

  claim every other: PaneId {
    if other != pane and left.count_of(other) + right.count_of(other) == 1 {
      if left.has(other) {
        order_of(result, other, pane) == [other, pane]
      } else {
        order_of(result, pane, other) == [pane, other]
      }
    }
  }

  other_tabs(left, pane) + [pane] + other_tabs(right, pane)
}

fn other_tabs(tabs: [PaneId], pane: PaneId) -> List<PaneId> {
  claim every id: PaneId {
    result.count_of(id) == if id == pane { 0 } else { tabs.count_of(id) }
  }

  claim every one: PaneId, other: PaneId {
    one == pane or other == pane or order_of(result, one, other) == order_of(tabs, one, other)
  }

  tabs.filter(tab => tab != pane)
}

// Puts a pane on one side of a tree, with one of `parts` equal parts of the space.
fn attach(take tree: Tree, pane: PaneId, side: Side, parts: u8, divider: DividerId) -> Tree {
  require parts > 0

  claim keeps_places(result, tree, pane)
  claim every other: PaneId {
    places(tree, other) == 0 or is_beside(result, pane, side, other, parts)
  }

  axis: Axis = if side is :left | :right { :horizontal } else { :vertical }
  group: Tree = :group([pane])
  join(
    if side is :left | :top {
      Split {
        divider,
        axis,
        ratio: Ratio { first: 1, second: parts - 1 },
        first: group,
        second: tree,
      }
    } else {
      Split {
        divider,
        axis,
        ratio: Ratio { first: parts - 1, second: 1 },
        first: tree,
        second: group,
      }
    }
  )
}

// A split with an empty side is pointless, so its other side takes its place.
pub fn join(take split: Split) -> Tree {
  if split.first is :group([]) { return split.second }
  if split.second is :group([]) { return split.first }
  :split(split)
}
