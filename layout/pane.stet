// What's known about each pane, apart from where it belongs.

import ./geometry { Axis, Extent }

// The host chooses these, and any number will do.
pub type PaneId = Int

// A pane is `closed` only if it has a place, from having been open or from a save.
pub type Status = never_opened | open | closed

pub data Pane {
  minimum: Extent,
  status: Status = :never_opened,
  // When it was last selected. A group shows the open tab that was selected most recently.
  selected_at: Int = 0,
}

pub type Panes = Map<PaneId, Pane>

pub fn find(panes: Panes, id: PaneId) -> Pane {
  panes.get(id) else panic("every pane in the tree has been added")
}

pub spec fn is_open(panes: Panes, id: PaneId) -> Bool {
  panes.get(id) is some(pane) and pane.status is :open
}

pub spec fn minimum_of(panes: Panes, id: PaneId, axis: Axis) -> Int {
  if panes.get(id) is some(pane) { pane.minimum.along(axis) } else { 0 }
}

pub spec fn selected_at(panes: Panes, id: PaneId) -> Int { panes.get(id)?.selected_at else 0 }

// Whether no two panes were selected at the same time.
pub spec fn selections_differ(panes: Panes) -> Bool {
  every one: PaneId, other: PaneId {
    one == other
      or selected_at(panes, one) == 0
      or selected_at(panes, one) != selected_at(panes, other)
  }
}

// Whether `length` is enough for each of these tabs.
pub spec fn has_room(length: Int, axis: Axis, tabs: [PaneId], panes: Panes) -> Bool {
  every tab in tabs { length >= minimum_of(panes, tab, axis) }
}
